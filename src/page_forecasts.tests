// What the forecast says of a series, and that a series is taken only on the dish that its forecast
// was for.
import test_tabs { BrowserTab, css, open_tab, wait }
import server/scenarios
import ./page_steps {
  at_new_dish, brightnesses, count, dish_changed, Fault, fill, joined, log_in, photograph, play,
  refusals, set_fault, shown_numbers, take_shots, try_again_if_offered, visit_as,
}

with scenarios, test_tabs

test "a brightness's forecast gives the last shot's minute and the dye that's kept" {
  at_new_dish((_, _, tab) => {
    fill(tab, [("Take by", "brightness"), ("Brightness", "30")])
    expect tab.has_text(css(".forecast"), "minute 0. A cell that every shot lights keeps 94% of")

    fill(tab, [("Brightness", "16"), ("Shots", "25")])
    expect tab.texts(css(".forecast"))
      == ["Last shot: minute 4,320. A cell that every shot lights keeps 44% of its present dye."]
  })
}

test "the page advises intensity 80, starts at it, and forecasts the brightnesses that are used" {
  play(() => {
    ann = joined("ann")
    tab = visit_as("ann", "/")
    expect tab.has_text(css(".primer"), "intensity 80 every 180 minutes")
    tab.click("Start a new dish")
    id = tab.address().trim_prefix("/dish/")
    expect tab.value("Intensity") == "80" and tab.has_text(css(".forecast"), "Brightness: 16. ")

    tab.type("Shots", "25")
    expect tab.texts(css(".forecast")) == [
      "Last shot: minute 4,320. Brightness: from 16 to 73. "
        + "A cell that every shot lights keeps 19% of its present dye.",
    ]

    wait(1s)
    tab.click(take_shots)
    expect brightnesses(ann, id) == [
      16, 17, 18, 18, 19, 20, 20, 21, 22, 23, 24, 25, 27, 28, 30, 32, 34, 36, 39, 42, 46, 51, 57,
      64, 73,
    ]
    expect shown_numbers(tab) == [24, 25]
    expect tab.has_text(css("figure.right"), "Minute 4,320, brightness 73, the whole dish.")
  })
}

test "an intensity's forecast counts the earlier shots, and says if it needs more than 100" {
  at_new_dish((ann, id, tab) => {
    fill(tab, [
      ("Take by", "brightness"),
      ("Brightness", "100"),
      ("Shots", "2"),
      ("Minutes apart", "0"),
    ])
    expect tab.texts(css(".forecast"))
      == ["Last shot: minute 0. A cell that every shot lights keeps 64% of its present dye."]
    tab.click(take_shots)

    fill(tab, [("Take by", "intensity"), ("Intensity", "400"), ("Shots", "3")])
    fill(tab, [("First minute", "60"), ("Minutes apart", "60")])
    expect tab.has_text(
      css(".forecast"),
      "Brightness: 100. That intensity would need more than 100",
    )

    tab.type("Intensity", "80")
    expect tab.texts(css(".forecast")) == [
      "Last shot: minute 180. Brightness: from 25 to 28. "
        + "A cell that every shot lights keeps 85% of its present dye.",
    ]

    tab.click(take_shots)
    expect brightnesses(ann, id) == [100, 100, 25, 27, 28]
  })
}

test "the forecast is right for a smaller area too, in a dish that has faded unevenly" {
  at_new_dish((ann, id, tab) => {
    fill(tab, [("Intensity", "500"), ("Width", "500")])
    tab.click(take_shots)

    // Half of this area has 80% of its dye, and half has all of it.
    fill(tab, [("Intensity", "90"), ("x", "250"), ("Shots", "2")])
    expect tab.has_text(css(".forecast"), "Brightness: from 20 to 21. ")
    tab.click(take_shots)
    expect brightnesses(ann, id) == [100, 20, 21]
  })
}

test "the longest series by intensity is forecast and taken" {
  set_time_limit(120s)
  at_new_dish((ann, id, tab) => {
    fill(tab, [("Minutes apart", "0"), ("Shots", "1000")])
    expect tab.has_text(css(".forecast"), "Brightness: from 16 to 100. That intensity would need")
    tab.click(take_shots)
    expect count(ann, id) == 1_000 and tab.is_visible("Took 1,000 pictures.")
  })
}

fn warns_of_estimate(tab: BrowserTab) -> Bool { tab.has_text(css(".forecast"), "estimate") }

test "the forecast says that an intensity's brightness is an estimate after a smaller area" {
  at_new_dish((ann, id, tab) => {
    tab.type("Shots", "25")
    expect not warns_of_estimate(tab)
    fill(tab, [("Shots", "1"), ("x", "130"), ("y", "130"), ("Width", "740"), ("Height", "740")])
    expect not warns_of_estimate(tab)
    tab.type("Shots", "24")
    expect warns_of_estimate(tab)
    tab.click(take_shots)
    expect brightnesses(ann, id)[23..] == [64]

    tab.click("Use the whole dish")
    fill(tab, [("Shots", "1"), ("First minute", "4,320")])
    expect tab.texts(css(".forecast")) == [
      "Last shot: minute 4,320. Brightness: 20. "
        + "After a smaller area that's only an estimate, and cells may be too faint to see. "
        + "A cell that every shot lights keeps 96% of its present dye.",
    ]

    tab.type("Take by", "brightness")
    expect not warns_of_estimate(tab)
  })
}

test "a series isn't taken on an old forecast, and she can press again on the new one" {
  (measure, old_forecast, new_forecast, used) = each(
    (
      "intensity",
      "Brightness: 16. ",
      "Brightness: 73. A cell that every shot lights keeps 85%",
      73,
    ),
    ("brightness", "keeps 97%", "keeps 97%", 16),
  )

  at_new_dish((ann, id, tab) => {
    other = open_tab("/dish/{id}", browser: "phone")
    log_in(other, "ann")
    other.type("Shots", "24")
    other.click(take_shots)

    fill(tab, [("Take by", measure), ("First minute", "4,320")])
    expect tab.has_text(css(".forecast"), old_forecast)
    expect tab.has_text(css(".forecast"), "keeps 97%") and shown_numbers(tab) == []
    tab.click(take_shots)
    expect count(ann, id) == 24 and refusals(tab) == [dish_changed]
    expect shown_numbers(tab) == [23, 24] and tab.value("First minute") == "4,320"
    expect tab.has_text(css(".forecast"), new_forecast)

    wait(1s)
    tab.click(take_shots)
    expect brightnesses(ann, id)[24..] == [used] and refusals(tab) == []
  })
}

test "a changed dish keeps even the entries that she hasn't touched" {
  at_new_dish((ann, id, tab) => {
    photograph(ann, id, [600])
    tab.click(take_shots)
    expect refusals(tab) == [dish_changed] and tab.value("First minute") == "0"
  })
}

// The first two are in one browser.
type Window = Int where 0 <= it <= 2

type Step =
  | press(Window, Fault)
  | try_again(Window, Fault)
  | reload(Window)
  | fill_storage(Window)
  | script_takes_one

type Steps = List<Step> where it.size <= 6

test "whatever happens, a press's picture comes right after those that its window showed" (
  steps: Steps,
) {
  set_time_limit(120s)
  at_new_dish((ann, id, first) => {
    tabs = [first, open_tab("/dish/{id}", browser: "ann"), open_tab("/dish/{id}", browser: "phone")]
    log_in(tabs[2], "ann")

    // Each press has a brightness of its own, by which its picture is known.
    var shown_at_press = Map<Int, Int>()
    for step in steps + [:press(0, :no_fault)] {
      match step {
        :press(window, fault) => {
          (tab, brightness) = (tabs[window], shown_at_press.size + 1)
          fill(tab, [("Take by", "brightness"), ("Brightness", "{brightness}")])
          shown_at_press[brightness] = shown_numbers(tab).last() else 0
          set_fault(tab, fault, optional: true)
          tab.press_in("Shots", "enter")
        }
        :try_again(window, fault) => {
          set_fault(tabs[window], fault, optional: true)
          try_again_if_offered(tabs[window])
        }
        :reload(window) => tabs[window].reload()
        :fill_storage(window) => tabs[window].set_storage_full(true)
        :script_takes_one => photograph(ann, id, [0], 100)
      }

      wait(28s)
    }

    wait(2m)
    for at, brightness in brightnesses(ann, id) {
      expect brightness == 100 or shown_at_press[brightness] == at
    }
  })
}
