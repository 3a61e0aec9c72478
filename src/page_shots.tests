// Taking pictures on the page.
import test_tabs { css, role, wait }
import server/scenarios
import ./page_steps {
  at_new_dish, brightnesses, change_password, count, fill, joined, log_in, newer_password,
  photograph, play, refusals, saved_pictures, shown_numbers, take_shots, visit_as,
}
import ../share/stage { Area, whole_dish }
import ../share/wire { Shot }

with scenarios, test_tabs

test "a series is forecast, and is taken whole or not at all" {
  at_new_dish((ann, id, tab) => {
    fill(tab, [
      ("First minute", "0"),
      ("Take by", "brightness"),
      ("Brightness", "16"),
      ("Shots", "26"),
      ("Minutes apart", "180"),
    ])
    tab.click(take_shots)
    expect refusals(tab)
      == ["These shots run past minute 4,320. The last would be at minute 4,500."]
    expect count(ann, id) == 0

    tab.type("Shots", "25")
    expect tab.texts(css(".forecast"))
      == ["Last shot: minute 4,320. A cell that every shot lights keeps 44% of its present dye."]
    tab.click(take_shots)
    expect saved_pictures(ann, id).map(picture => picture.shot)
      == List.filled_by(25, at => Shot { minute: 180 * at, area: whole_dish, brightness: 16 })
    expect tab.is_visible("At minute 4,320, with 25 pictures") and refusals(tab) == []
    expect shown_numbers(tab) == [24, 25]

    // The arrow keys step the pictures, except in a field.
    tab.press("left")
    tab.press_in("Shots", "left")
    expect shown_numbers(tab) == [23, 24]

    fill(tab, [("First minute", "4320"), ("Shots", "976"), ("Minutes apart", "0")])
    wait(1s)
    tab.click(take_shots)
    expect refusals(tab) == ["That's too many shots, since a dish can have only 1,000 pictures."]
    tab.type("Shots", "1")
    wait(1s)
    tab.click(take_shots)
    expect count(ann, id) == 26 and shown_numbers(tab) == [25, 26]
  })
}

test "the page advises intensity 80, starts at it, and forecasts the brightnesses that are used" {
  play(() => {
    ann = joined("ann")
    tab = visit_as("ann", "/")
    expect tab.has_text(css(".primer"), "intensity 80 every 180 minutes")
    tab.click("Start a new dish")
    id = tab.address().trim_prefix("/dish/")
    expect tab.value("Intensity") == "80" and tab.has_text(css(".forecast"), "Brightness: 16. ")

    tab.type("Shots", "25")
    expect tab.texts(css(".forecast")) == [
      "Last shot: minute 4,320. Brightness: from 16 to 73. "
        + "A cell that every shot lights keeps 19% of its present dye.",
    ]

    wait(1s)
    tab.click(take_shots)
    expect brightnesses(ann, id) == [
      16, 17, 18, 18, 19, 20, 20, 21, 22, 23, 24, 25, 27, 28, 30, 32, 34, 36, 39, 42, 46, 51, 57,
      64, 73,
    ]
    expect shown_numbers(tab) == [24, 25]
    expect tab.has_text(css("figure.right"), "Minute 4,320, brightness 73, the whole dish.")
  })
}

test "an intensity's forecast counts the earlier shots, and says if it needs more than 100" {
  at_new_dish((ann, id, tab) => {
    fill(tab, [
      ("Take by", "brightness"),
      ("Brightness", "100"),
      ("Shots", "2"),
      ("Minutes apart", "0"),
    ])
    expect tab.texts(css(".forecast"))
      == ["Last shot: minute 0. A cell that every shot lights keeps 64% of its present dye."]
    tab.click(take_shots)

    fill(tab, [("Take by", "intensity"), ("Intensity", "400"), ("Shots", "3")])
    fill(tab, [("First minute", "60"), ("Minutes apart", "60")])
    expect tab.has_text(
      css(".forecast"),
      "Brightness: 100. That intensity would need more than 100",
    )

    tab.type("Intensity", "80")
    expect tab.texts(css(".forecast")) == [
      "Last shot: minute 180. Brightness: from 25 to 28. "
        + "A cell that every shot lights keeps 85% of its present dye.",
    ]

    tab.click(take_shots)
    expect brightnesses(ann, id) == [100, 100, 25, 27, 28]
  })
}

test "the forecast is right for a smaller area too, in a dish that has faded unevenly" {
  at_new_dish((ann, id, tab) => {
    fill(tab, [("Intensity", "500"), ("Width", "500")])
    tab.click(take_shots)

    // Half of this area has 80% of its dye, and half has all of it.
    fill(tab, [("Intensity", "90"), ("x", "250"), ("Shots", "2")])
    expect tab.has_text(css(".forecast"), "Brightness: from 20 to 21. ")
    tab.click(take_shots)
    expect brightnesses(ann, id) == [100, 20, 21]
  })
}

test "the longest series by intensity is forecast and taken" {
  set_time_limit(120s)
  at_new_dish((ann, id, tab) => {
    fill(tab, [("Minutes apart", "0"), ("Shots", "1000")])
    expect tab.has_text(css(".forecast"), "Brightness: from 16 to 100. That intensity would need")
    tab.click(take_shots)
    expect count(ann, id) == 1_000 and tab.is_visible("Took 1,000 pictures.")
  })
}

test "light is spent once for each shot that's asked for on purpose" {
  at_new_dish((ann, id, tab) => {
    fill(tab, [("Take by", "brightness"), ("Brightness", "30")])
    expect tab.has_text(css(".forecast"), "minute 0. A cell that every shot lights keeps 94% of")
    tab.double_click(take_shots)
    wait(1s)
    expect count(ann, id) == 1

    tab.type("First minute", "60")
    tab.set_network(:lost_reply(1))
    tab.click(take_shots)
    wait(1m)
    expect count(ann, id) == 2 and tab.is_visible("Took 1 picture.") and refusals(tab) == []

    fill(tab, [("x", "200"), ("y", "300"), ("Width", "400"), ("Height", "100")])
    tab.click(take_shots)
    expect saved_pictures(ann, id).map(picture => picture.shot.area)
      == [whole_dish, whole_dish, Area { x: 200, y: 300, width: 400, height: 100 }]

    wait(1s)
    tab.type("First minute", "59")
    tab.click(take_shots)
    expect refusals(tab) == ["The dish is already past that minute, and time only runs forward."]
    expect ["First minute", "Brightness", "x", "Height"].map(field => tab.value(field))
      == ["59", "30", "200", "100"]

    tab.click("Use the whole dish")
    tab.type("First minute", "60")
    wait(1s)
    tab.click(take_shots)
    expect saved_pictures(ann, id)[3].shot.area == whole_dish
  })
}

test "two quick presses, or Enter held down, take one shot" {
  at_new_dish((ann, id, tab) => {
    if each(false, true) {
      tab.click(take_shots)
      wait(300ms)
      tab.click(take_shots)
    } else {
      tab.focus(each("Shots", take_shots))
      tab.key_down("enter")
      wait(1s)
      tab.key_repeat("enter")
      tab.key_up("enter")
    }

    expect count(ann, id) == 1
  })
}

test "shots that weren't sent can be changed, and a new login keeps the entries" {
  at_new_dish((ann, id, tab) => {
    fill(tab, [("Take by", "brightness"), ("Brightness", "41")])
    tab.set_network(:offline)
    tab.click(take_shots)
    wait(1m)
    expect tab.count(css("form [role=alert]")) == 1
      and not tab.is_visible(role(:button, "Try again"))

    tab.set_network(:ok)
    tab.type("Brightness", "42")
    renewed = change_password(ann)
    tab.click(take_shots)
    log_in(tab, "ann", newer_password)
    expect tab.value("Brightness") == "42" and count(renewed, id) == 0 and refusals(tab) == []
    tab.click(take_shots)
    expect count(renewed, id) == 1
  })
}

// The simulated browser has no layout, so site/src/look.tests tries the dragging.
test "the next shots' area is outlined on both pictures" {
  at_new_dish((ann, id, tab) => {
    photograph(ann, id, [0, 60])
    tab.reload()
    expect tab.count(css(".aim")) == 0
    fill(tab, [("Width", "400"), ("Height", "100"), ("x", "200"), ("y", "300")])
    expect tab.count(css(`.aim[x="200"][y="300"][width="400"][height="100"]`)) == 2
  })
}
