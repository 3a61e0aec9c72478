// Entering a series on the page, and pressing to take it. page_forecasts.tests has its forecast,
// and page_lost_shots.tests has what happens if no reply comes.
import test_tabs { css, role, wait }
import server/scenarios
import ./page_steps {
  at_new_dish, change_password, count, fill, log_in, newer_password, photograph, refusals,
  saved_pictures, shown_numbers, take_shots,
}
import ../share/stage { Area, whole_dish }
import ../share/wire { Shot }

with scenarios, test_tabs

test "a series is taken whole or not at all" {
  at_new_dish((ann, id, tab) => {
    fill(tab, [
      ("First minute", "0"),
      ("Take by", "brightness"),
      ("Brightness", "16"),
      ("Shots", "26"),
      ("Minutes apart", "180"),
    ])
    tab.click(take_shots)
    expect refusals(tab)
      == ["These shots run past minute 4,320. The last would be at minute 4,500."]
    expect count(ann, id) == 0

    tab.type("Shots", "25")
    tab.click(take_shots)
    expect saved_pictures(ann, id).map(picture => picture.shot)
      == List.filled_by(25, at => Shot { minute: 180 * at, area: whole_dish, brightness: 16 })
    expect tab.is_visible("At minute 4,320, with 25 pictures") and refusals(tab) == []
    expect shown_numbers(tab) == [24, 25]

    // The arrow keys step the pictures, except in a field.
    tab.press("left")
    tab.press_in("Shots", "left")
    expect shown_numbers(tab) == [23, 24]

    fill(tab, [("First minute", "4320"), ("Shots", "976"), ("Minutes apart", "0")])
    wait(1s)
    tab.click(take_shots)
    expect refusals(tab) == ["That's too many shots, since a dish can have only 1,000 pictures."]
    tab.type("Shots", "1")
    wait(1s)
    tab.click(take_shots)
    expect count(ann, id) == 26 and shown_numbers(tab) == [25, 26]
  })
}

test "light is spent once for each shot that's asked for on purpose" {
  at_new_dish((ann, id, tab) => {
    fill(tab, [("Take by", "brightness"), ("Brightness", "30")])
    tab.double_click(take_shots)
    wait(1s)
    expect count(ann, id) == 1

    tab.type("First minute", "60")
    tab.set_network(:lost_reply(1))
    tab.click(take_shots)
    wait(1m)
    expect count(ann, id) == 2 and tab.is_visible("Took 1 picture.") and refusals(tab) == []

    fill(tab, [("x", "200"), ("y", "300"), ("Width", "400"), ("Height", "100")])
    tab.click(take_shots)
    expect saved_pictures(ann, id).map(picture => picture.shot.area)
      == [whole_dish, whole_dish, Area { x: 200, y: 300, width: 400, height: 100 }]

    wait(1s)
    tab.type("First minute", "59")
    tab.click(take_shots)
    expect refusals(tab) == ["The dish is already past that minute, and time only runs forward."]
    expect ["First minute", "Brightness", "x", "Height"].map(field => tab.value(field))
      == ["59", "30", "200", "100"]

    tab.click("Use the whole dish")
    tab.type("First minute", "60")
    wait(1s)
    tab.click(take_shots)
    expect saved_pictures(ann, id)[3].shot.area == whole_dish
  })
}

test "two quick presses, or Enter held down, take one shot" {
  at_new_dish((ann, id, tab) => {
    if each(false, true) {
      tab.click(take_shots)
      wait(300ms)
      tab.click(take_shots)
    } else {
      tab.focus(each("Shots", take_shots))
      tab.key_down("enter")
      wait(1s)
      tab.key_repeat("enter")
      tab.key_up("enter")
    }

    expect count(ann, id) == 1
  })
}

test "shots that weren't sent can be changed, and a new login keeps the entries" {
  at_new_dish((ann, id, tab) => {
    fill(tab, [("Take by", "brightness"), ("Brightness", "41")])
    tab.set_network(:offline)
    tab.click(take_shots)
    wait(1m)
    expect tab.count(css("form [role=alert]")) == 1
      and not tab.is_visible(role(:button, "Try again"))

    tab.set_network(:ok)
    tab.type("Brightness", "42")
    renewed = change_password(ann)
    tab.click(take_shots)
    log_in(tab, "ann", newer_password)
    expect tab.value("Brightness") == "42" and count(renewed, id) == 0 and refusals(tab) == []
    tab.click(take_shots)
    expect count(renewed, id) == 1
  })
}

test "each field keeps its own entry through a reload, but not through a logout" {
  at_new_dish((ann, id, tab) => {
    fill(tab, [("Intensity", "120"), ("Take by", "brightness")])
    expect tab.value("Brightness") == "16"
    tab.type("Brightness", "abc")
    expect tab.texts(css(".forecast")) == ["The brightness has to be a whole number from 1 to 100."]

    tab.type("Take by", "intensity")
    fill(tab, [("First minute", "60"), ("Shots", "2"), ("Minutes apart", "90")])
    fill(tab, [("x", "10"), ("y", "20"), ("Width", "300"), ("Height", "400")])
    tab.reload()
    fields = ["Intensity", "First minute", "Shots", "Minutes apart", "x", "y", "Width", "Height"]
    expect fields.map(field => tab.value(field))
      == ["120", "60", "2", "90", "10", "20", "300", "400"]
    expect tab.texts(css(".forecast")) == [
      "Last shot: minute 150. Brightness: from 24 to 26. "
        + "After a smaller area that's only an estimate, and cells may be too faint to see. "
        + "A cell that every shot lights keeps 90% of its present dye.",
    ]

    tab.click(take_shots)
    area = Area { x: 10, y: 20, width: 300, height: 400 }
    expect saved_pictures(ann, id).map(picture => picture.shot)
      == [Shot { minute: 60, area, brightness: 24 }, Shot { minute: 150, area, brightness: 26 }]

    tab.click("Log out")
    log_in(tab, "ann")
    tab.visit("/dish/{id}")
    expect fields.map(field => tab.value(field))
      == ["80", "150", "1", "180", "0", "0", "1000", "1000"]
  })
}

// The simulated browser has no layout, so site/src/look.tests tries the dragging.
test "the next shots' area is outlined on both pictures" {
  at_new_dish((ann, id, tab) => {
    photograph(ann, id, [0, 60])
    tab.reload()
    expect tab.count(css(".aim")) == 0
    fill(tab, [("Width", "400"), ("Height", "100"), ("x", "200"), ("y", "300")])
    expect tab.count(css(`.aim[x="200"][y="300"][width="400"][height="100"]`)) == 2
  })
}
