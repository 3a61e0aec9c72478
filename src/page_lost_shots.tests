// What the page says of a series that got no reply.
import test_tabs { BrowserTab, css, open_tab, role, wait }
import server/scenarios { move_clock }
import ./page_steps {
  at_new_dish, brightnesses, count, dish_changed, Fault, fill, log_in, refusals, set_fault,
  shown_numbers, take_shots, try_again_if_offered,
}

with scenarios, test_tabs

fn says(tab: BrowserTab, words: Str) -> Bool { tab.has_text(css("body"), words) }

const too_late = "it's too late to find out whether"

test "another window's shot isn't taken for one that got no reply" {
  (fault, browser) = (each<Fault>(:late_request, :lost_request), each("ann", "phone"))
  at_new_dish((ann, id, tab) => {
    other = open_tab("/dish/{id}", browser: browser)
    if browser == "phone" { log_in(other, "ann") }
    other.click(take_shots)
    expect shown_numbers(tab) == [] and says(other, "Took 1 picture.")

    always(
      () => not says(tab, "Took"),
      () => {
        set_fault(tab, fault)
        tab.click(take_shots)
        wait(30s)
        expect refusals(tab) == [dish_changed]
        wait(2m)
      },
    )

    expect brightnesses(ann, id) == [16] and shown_numbers(tab) == [1]
    expect refusals(other) == [] and not tab.is_disabled(take_shots)
  })
}

test "a tab's own earlier shot isn't taken for one that got no reply" {
  at_new_dish((ann, id, tab) => {
    tab.set_network(:lost_request(1_000), only: "GET /dishes")
    tab.click(take_shots)
    wait(5s)
    expect says(tab, "Took 1 picture.") and shown_numbers(tab) == []

    tab.set_network(:lost_request(1_000), only: "/dishes")
    tab.click(take_shots)
    always(
      () => not says(tab, "Took"),
      () => {
        wait(40s)
        tab.set_network(:ok)
        wait(1m)
        try_again_if_offered(tab)
      },
    )

    expect count(ann, id) == 1 and shown_numbers(tab) == [1] and refusals(tab) == [dish_changed]
  })
}

test "a series whose reply alone is lost is found to be taken" {
  at_new_dish((ann, id, tab) => {
    tab.type("Shots", "3")
    tab.set_network(:lost_reply(1))
    tab.click(take_shots)
    expect says(tab, "Took 3 pictures.") and refusals(tab) == []
    expect brightnesses(ann, id) == [16, 17, 18]
  })
}

test "after two days the page says that it can't find out, and lets her go on" {
  at_new_dish((ann, id, tab) => {
    tab.type("Shots", "3")
    tab.set_network(:late_reply(60s))
    tab.click(take_shots)
    tab.set_network(:offline)
    wait(1m)
    move_clock(48h)
    wait(1m)
    tab.set_network(:ok)
    tab.reload()
    try_again_if_offered(tab)
    expect brightnesses(ann, id) == [16, 17, 18] and shown_numbers(tab) == [2, 3]
    expect not says(tab, "Took")
      and refusals(tab) == [
        "The dish has changed, and it's too late to find out whether your 3 shots from minute 0 "
          + "went through. Look at its pictures before you take more.",
      ]

    fill(tab, [("First minute", "540"), ("Shots", "1")])
    tab.click(take_shots)
    expect brightnesses(ann, id) == [16, 17, 18, 18] and refusals(tab) == []
  })
}
