// A series is taken only on the dish that its forecast was for.
import test_tabs { css, open_tab, wait }
import server/scenarios
import ./page_steps {
  at_new_dish, brightnesses, count, fill, log_in, photograph, refusals, shown_numbers, take_shots,
}

with scenarios, test_tabs

const dish_changed = "The dish has changed since that forecast, so no shots were taken. "
  + "Check its new pictures and forecast before you press again."

test "a series isn't taken on an old forecast, and she can press again on the new one" {
  (measure, old_forecast, new_forecast, used) = each(
    (
      "intensity",
      "Brightness: 16. ",
      "Brightness: 73. A cell that every shot lights keeps 85%",
      73,
    ),
    ("brightness", "keeps 97%", "keeps 97%", 16),
  )

  at_new_dish((ann, id, tab) => {
    other = open_tab("/dish/{id}", browser: "phone")
    log_in(other, "ann")
    other.type("Shots", "24")
    other.click(take_shots)

    fill(tab, [("Take by", measure), ("First minute", "4,320")])
    expect tab.has_text(css(".forecast"), old_forecast)
    expect tab.has_text(css(".forecast"), "keeps 97%") and shown_numbers(tab) == []
    tab.click(take_shots)
    expect count(ann, id) == 24 and refusals(tab) == [dish_changed]
    expect shown_numbers(tab) == [23, 24] and tab.value("First minute") == "4,320"
    expect tab.has_text(css(".forecast"), new_forecast)

    wait(1s)
    tab.click(take_shots)
    expect brightnesses(ann, id)[24..] == [used] and refusals(tab) == []
  })
}

test "a changed dish keeps even the entries that she hasn't touched" {
  at_new_dish((ann, id, tab) => {
    photograph(ann, id, [600])
    tab.click(take_shots)
    expect refusals(tab) == [dish_changed] and tab.value("First minute") == "0"
  })
}

test "a late series that a full browser has forgotten isn't taken after the next" {
  at_new_dish((ann, id, tab) => {
    tab.set_storage_full(true)
    tab.set_network(:late_request(60s))
    tab.click(take_shots)
    wait(30s)
    tab.reload()
    tab.click(take_shots)
    wait(2m)
    expect count(ann, id) == 1
  })
}
