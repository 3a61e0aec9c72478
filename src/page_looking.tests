// Looking at pictures on the page.
import test_tabs { BrowserTab, css }
import server/scenarios
import ./page_steps {
  joined, new_dish, photograph, play, saved_pictures, shown_numbers, submit, visit_as,
}
import ../share/wire { PictureView }

with scenarios, test_tabs

fn numbers_of(tab: BrowserTab, selector: Str, attributes: [Str]) -> List<F64?> {
  attributes.map(name => tab.attribute(css(selector), name)?.to_float())
}

fn expect_drawn(tab: BrowserTab, side: Str, picture: PictureView) {
  expect tab.count(css("figure.{side} .spot")) == picture.spots.size
  for spot in picture.spots {
    expect numbers_of(tab, "figure.{side} [data-label={spot.label}]", ["cx", "cy", "r"])
      == [F64(spot.x), F64(spot.y), F64(spot.size) / 2.0]
  }
}

test "two pictures have just the routes' spots, and step together" {
  play(() => {
    ann = joined("ann")
    id = new_dish(ann)
    photograph(ann, id, List.filled_by(25, at => 180 * at), brightness: 16)
    pictures = saved_pictures(ann, id)

    tab = visit_as("ann", "/dish/{id}")
    expect shown_numbers(tab) == [24, 25] and tab.is_disabled("Later →")
    expect_drawn(tab, "right", pictures[24])
    expect tab.has_text(css("figure.left"), "Minute 4,140, brightness 16, the whole dish.")

    tab.click("← Earlier")
    expect shown_numbers(tab) == [23, 24]
    expect_drawn(tab, "left", pictures[22])
    expect_drawn(tab, "right", pictures[23])

    tab.type("Picture on the left", "Picture 2, minute 180")
    expect shown_numbers(tab) == [2, 24]
    for (key, numbers) in [("left", [1, 23]), ("left", [1, 23]), ("right", [2, 24])] {
      tab.press(key)
      expect shown_numbers(tab) == numbers
    }

    tab.type("Picture on the right", "Picture 1, minute 0")
    expect shown_numbers(tab) == [2, 1]

    tab.reload()
    tab.press("left")
    expect shown_numbers(tab) == [23, 24]
  })
}

test "each spot can be chosen from its picture's list, which shows its measurements" {
  play(() => {
    ann = joined("ann")
    id = new_dish(ann)
    photograph(ann, id, [0, 1_500])
    tab = visit_as("ann", "/dish/{id}")
    for at, picture in saved_pictures(ann, id) {
      for spot in picture.spots {
        tab.type("Spot on the {if at == 0 { "left" } else { "right" }}", "{spot.label}")
        expect tab.texts(css(".measurements")) == [
          "{spot.label}: x {spot.x} µm, y {spot.y} µm, intensity {spot.intensity}, size {spot.size} µm",
        ]
        expect numbers_of(tab, ".chosen", ["cx", "cy"]) == [F64(spot.x), F64(spot.y)]
      }
    }
  })
}

test "a picture's area is outlined within the dish, and one with no spots says so" {
  play(() => {
    ann = joined("ann")
    id = new_dish(ann)
    shot = `{"minute":5,"brightness":1,"area":{"x":2,"y":3,"width":4,"height":1}}`
    _ = ann.post("/dishes/{id}/pictures", "\{\"shots\":[{shot}]}")

    tab = visit_as("ann", "/dish/{id}")
    expect tab.texts(css("figcaption"))
      == ["Picture 1 Minute 5, brightness 1, 4 × 1 µm from x 2, y 3. This picture has no spots."]
    expect tab.attribute(css("svg"), "viewBox") == "0 0 1000 1000"
    expect numbers_of(tab, ".area", ["x", "y", "width", "height"]) == [2.0, 3.0, 4.0, 1.0]
  })
}

test "a click chooses a spot, and zooming shows the same region in both pictures" {
  play(() => {
    ann = joined("ann")
    id = new_dish(ann)
    photograph(ann, id, [0, 60])

    // In play, a press also notes where a drag would start, which the simulated browser can't say.
    submit(ann, id, [])
    tab = visit_as("ann", "/dish/{id}")
    tab.click("Zoom in")
    expect regions(tab) == ["250 250 500 500", "250 250 500 500"]
    for way in ["right", "right", "up"] { tab.click("Move the view {way}") }
    expect regions(tab) == ["500 0 500 500", "500 0 500 500"]

    tab.click("Zoom out")
    spot = saved_pictures(ann, id)[1].spots[2]
    tab.click(css("[data-label=p2s3]"))
    expect tab.texts(css(".measurements strong")) == ["p2s3"]
    for _ in 0..3 { tab.click("Zoom in") }
    around: Text = "{spot.x - 62} {spot.y - 62} 125 125"
    expect regions(tab) == [around, around]

    // The view follows a spot that's chosen from the list.
    for _ in 0..3 { tab.click("Move the view left") }
    tab.type("Spot on the right", "Choose a spot")
    tab.type("Spot on the right", "p2s3")
    expect regions(tab) == [around, around]
  })
}

fn regions(tab: BrowserTab) -> List<Text> {
  ["left", "right"].filter_map(side => tab.attribute(css("figure.{side} svg"), "viewBox"))
}
