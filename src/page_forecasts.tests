// A series is taken only on the dish that its forecast was for.
import test_tabs { BrowserTab, css, open_tab, wait }
import server/scenarios
import ./page_steps {
  at_new_dish, brightnesses, count, dish_changed, Fault, fill, log_in, photograph, refusals,
  set_fault, shown_numbers, take_shots, try_again_if_offered,
}

with scenarios, test_tabs

test "a series isn't taken on an old forecast, and she can press again on the new one" {
  (measure, old_forecast, new_forecast, used) = each(
    (
      "intensity",
      "Brightness: 16. ",
      "Brightness: 73. A cell that every shot lights keeps 85%",
      73,
    ),
    ("brightness", "keeps 97%", "keeps 97%", 16),
  )

  at_new_dish((ann, id, tab) => {
    other = open_tab("/dish/{id}", browser: "phone")
    log_in(other, "ann")
    other.type("Shots", "24")
    other.click(take_shots)

    fill(tab, [("Take by", measure), ("First minute", "4,320")])
    expect tab.has_text(css(".forecast"), old_forecast)
    expect tab.has_text(css(".forecast"), "keeps 97%") and shown_numbers(tab) == []
    tab.click(take_shots)
    expect count(ann, id) == 24 and refusals(tab) == [dish_changed]
    expect shown_numbers(tab) == [23, 24] and tab.value("First minute") == "4,320"
    expect tab.has_text(css(".forecast"), new_forecast)

    wait(1s)
    tab.click(take_shots)
    expect brightnesses(ann, id)[24..] == [used] and refusals(tab) == []
  })
}

test "a changed dish keeps even the entries that she hasn't touched" {
  at_new_dish((ann, id, tab) => {
    photograph(ann, id, [600])
    tab.click(take_shots)
    expect refusals(tab) == [dish_changed] and tab.value("First minute") == "0"
  })
}

// The first two are in one browser.
type Window = Int where 0 <= it <= 2

type Step =
  | press(Window, Fault)
  | try_again(Window, Fault)
  | reload(Window)
  | fill_storage(Window)
  | script_takes_one

type Steps = List<Step> where it.size <= 6

test "whatever happens, a press's picture comes right after those that its window showed" (
  steps: Steps,
) {
  set_time_limit(120s)
  at_new_dish((ann, id, first) => {
    tabs = [first, open_tab("/dish/{id}", browser: "ann"), open_tab("/dish/{id}", browser: "phone")]
    log_in(tabs[2], "ann")

    // Each press has a brightness of its own, by which its picture is known.
    var shown_at_press = Map<Int, Int>()
    for step in steps + [:press(0, :no_fault)] {
      match step {
        :press(window, fault) => {
          (tab, brightness) = (tabs[window], shown_at_press.size + 1)
          fill(tab, [("Take by", "brightness"), ("Brightness", "{brightness}")])
          shown_at_press[brightness] = shown_numbers(tab).last() else 0
          set_fault(tab, fault, optional: true)
          tab.press_in("Shots", "enter")
        }
        :try_again(window, fault) => {
          set_fault(tabs[window], fault, optional: true)
          try_again_if_offered(tabs[window])
        }
        :reload(window) => tabs[window].reload()
        :fill_storage(window) => tabs[window].set_storage_full(true)
        :script_takes_one => photograph(ann, id, [0], 100)
      }

      wait(28s)
    }

    wait(2m)
    for at, brightness in brightnesses(ann, id) {
      expect brightness == 100 or shown_at_press[brightness] == at
    }
  })
}

fn warns_of_estimate(tab: BrowserTab) -> Bool { tab.has_text(css(".forecast"), "estimate") }

test "the forecast says that an intensity's brightness is an estimate after a smaller area" {
  at_new_dish((ann, id, tab) => {
    tab.type("Shots", "25")
    expect not warns_of_estimate(tab)
    fill(tab, [("Shots", "1"), ("x", "130"), ("y", "130"), ("Width", "740"), ("Height", "740")])
    expect not warns_of_estimate(tab)
    tab.type("Shots", "24")
    expect warns_of_estimate(tab)
    tab.click(take_shots)
    expect brightnesses(ann, id)[23..] == [64]

    tab.click("Use the whole dish")
    fill(tab, [("Shots", "1"), ("First minute", "4,320")])
    expect tab.texts(css(".forecast")) == [
      "Last shot: minute 4,320. Brightness: 20. "
        + "After a smaller area that's only an estimate, and cells may be too faint to see. "
        + "A cell that every shot lights keeps 96% of its present dye.",
    ]

    tab.type("Take by", "brightness")
    expect not warns_of_estimate(tab)
  })
}
