// A series whose request or reply is lost, late or repeated. It's taken at most once, and what the
// page says of it is true.
import test_tabs { BrowserTab, css, open_tab, role, wait }
import server/scenarios { move_clock }
import ./page_steps {
  at_new_dish, at_pictured_dish, brightnesses, change_password, confirm, count, dish_changed, Fault,
  fill, log_in, newer_password, password, photograph, refusals, set_fault, shown_numbers,
  take_shots, try_again_if_offered,
}

with scenarios, test_tabs

fn says(tab: BrowserTab, words: Str) -> Bool { tab.has_text(css("body"), words) }

const too_late = "it's too late to find out whether"

test "whatever becomes of a request, trying again takes the series just once" {
  set_time_limit(120s)
  (fault, measure) = (each(Fault.all), each("brightness", "intensity"))
  meanwhile = each("nothing", "reload", "new tab", "new login", "full storage")
  at_new_dish((ann, id, first_tab) => {
    var tab = first_tab
    fill(tab, [("Take by", measure), ("Shots", "2"), ("Minutes apart", "0")])
    if meanwhile == "full storage" { tab.set_storage_full(true) }
    set_fault(tab, fault)
    tab.click(take_shots)
    tab.set_network(:offline)
    wait(30s)
    tab.set_network(:ok)
    match meanwhile {
      "reload" => tab.reload()
      "new tab" => tab = open_tab("/dish/{id}", browser: "ann")
      "new login" => {
        tab.click("Log out")
        log_in(tab, "ann")
        tab.visit("/dish/{id}")
      }
      else => {}
    }

    try_again_if_offered(tab)
    wait(2m)
    expect count(ann, id) == 2 and shown_numbers(tab) == [1, 2]
    expect not tab.is_visible(role(:button, "Try again"))
  })
}

test "while a series may be on its way, no tab takes another, and a day doesn't matter" {
  at_new_dish((ann, id, tab) => {
    tab.type("Take by", each("brightness", "intensity"))
    other = open_tab("/dish/{id}", browser: "ann")
    tab.set_network(:late_request(60s))
    tab.click(take_shots)
    wait(30s)
    for either in [tab, other] {
      expect either.is_visible(role(:button, "Try again")) and either.is_disabled(take_shots)
      either.press_in("Shots", "enter")
    }

    expect count(ann, id) == 0
    wait(48h)  // The request arrives, and then the server forgets its key.
    tab.click("Try again")
    expect count(ann, id) == 1 and shown_numbers(tab) == [1] and refusals(other) == []
  })
}

test "another window's shot isn't taken for one that got no reply" {
  (fault, browser) = (each<Fault>(:late_request, :lost_request), each("ann", "phone"))
  at_new_dish((ann, id, tab) => {
    other = open_tab("/dish/{id}", browser: browser)
    if browser == "phone" { log_in(other, "ann") }
    other.click(take_shots)
    expect shown_numbers(tab) == [] and says(other, "Took 1 picture.")

    always(
      () => not says(tab, "Took"),
      () => {
        set_fault(tab, fault)
        tab.click(take_shots)
        wait(30s)
        expect refusals(tab) == [dish_changed]
        wait(2m)
      },
    )

    expect brightnesses(ann, id) == [16] and shown_numbers(tab) == [1]
    expect refusals(other) == [] and not tab.is_disabled(take_shots)
  })
}

test "the window that she pressed in says how it ended, even if another found out first" {
  at_new_dish((ann, id, tab) => {
    photograph(ann, id, [0])
    set_fault(tab, :late_request)
    tab.click(take_shots)
    other = open_tab("/dish/{id}", browser: "ann")
    expect refusals(other).has(dish_changed) and refusals(tab) == []
    wait(30s)
    expect refusals(tab) == [dish_changed] and shown_numbers(tab) == [1]
    wait(1m)
    expect count(ann, id) == 1
  })
}

test "a tab's own earlier shot isn't taken for one that got no reply" {
  at_new_dish((ann, id, tab) => {
    tab.set_network(:lost_request(1_000), only: "GET /dishes")
    tab.click(take_shots)
    wait(5s)
    expect says(tab, "Took 1 picture.") and shown_numbers(tab) == []

    tab.set_network(:lost_request(1_000), only: "/dishes")
    tab.click(take_shots)
    always(
      () => not says(tab, "Took"),
      () => {
        wait(40s)
        tab.set_network(:ok)
        wait(1m)
        try_again_if_offered(tab)
      },
    )

    expect count(ann, id) == 1 and shown_numbers(tab) == [1] and refusals(tab) == [dish_changed]
  })
}

test "a series whose reply alone is lost is found to be taken" {
  at_new_dish((ann, id, tab) => {
    tab.type("Shots", "3")
    tab.set_network(:lost_reply(1))
    tab.click(take_shots)
    expect says(tab, "Took 3 pictures.") and refusals(tab) == []
    expect brightnesses(ann, id) == [16, 17, 18]
  })
}

test "a late series that a full browser has forgotten isn't taken after the next" {
  at_new_dish((ann, id, tab) => {
    tab.set_storage_full(true)
    tab.set_network(:late_request(60s))
    tab.click(take_shots)
    wait(30s)
    tab.reload()
    tab.click(take_shots)
    wait(2m)
    expect count(ann, id) == 1
  })
}

test "a series that an older page sent, without its place, is still taken just once" {
  area = `{"x":0,"y":0,"width":1000,"height":1000}`
  series = "\{\"first_minute\":5,\"count\":1,\"gap\":0,\"brightness\":30,\"area\":{area}}"
  at_new_dish((ann, id, tab) => {
    if each(false, true) { photograph(ann.with_header("idempotency-key", "k"), id, [5]) }
    tab.store(:unsent, "order/{id}", "\{\"key\":\"k\",\"series\":{series},\"pictures_before\":0}")
    tab.click("Try again")
    expect count(ann, id) == 1 and tab.is_visible("Took 1 picture.") and refusals(tab) == []
  })
}

test "after two days the page says that it can't find out, and lets her go on" {
  at_new_dish((ann, id, tab) => {
    tab.type("Shots", "3")
    tab.set_network(:late_reply(60s))
    tab.click(take_shots)
    tab.set_network(:offline)
    wait(1m)
    move_clock(48h)
    wait(1m)

    // The page asks as soon as it's back online, so a later reload would clear what it said.
    if each(false, true) { tab.reload() }
    tab.set_network(:ok)
    try_again_if_offered(tab)
    expect brightnesses(ann, id) == [16, 17, 18] and shown_numbers(tab) == [2, 3]
    expect not says(tab, "Took")
      and refusals(tab) == [
        "The dish has changed, and it's too late to find out whether your 3 shots from minute 0 "
          + "went through. Look at its pictures before you take more.",
      ]

    fill(tab, [("First minute", "540"), ("Shots", "1")])
    tab.click(take_shots)
    expect brightnesses(ann, id) == [16, 17, 18, 18] and refusals(tab) == []
  })
}

test "a series is taken once, whether two days pass before her press or before her next try" {
  waits_first = each(false, true)
  at_new_dish((ann, id, tab) => {
    if waits_first { wait(48h) }
    set_fault(tab, if waits_first { :lost_reply } else { :lost_request })
    tab.click(take_shots)
    if waits_first {
      try_again_if_offered(tab)
    } else {
      wait(48h)
      tab.click("Try again")
    }

    expect tab.is_visible("Took 1 picture.") and count(ann, id) == 1 and refusals(tab) == []
  })
}

test "submitting ends the question of a series that got no reply" {
  (fault, pictures) = each<(Fault, Int)>((:late_request, 4), (:lost_request, 2))
  at_pictured_dish((_, _, tab) => {
    tab.type("Shots", "2")
    set_fault(tab, fault)
    tab.click(take_shots)
    wait(2m)
    expect says(tab, "No reply came") and tab.is_visible("Try again")

    confirm(tab)
    expect tab.is_visible("Score: 0%")
      and tab.is_visible("At minute 4,320, with {pictures} pictures")
    expect refusals(tab) == [] and not tab.is_visible("Try again")
  })
}

// When a script takes a shot that's just like hers.
type Twin = no_twin | before_her_press | after_her_press

test "whatever becomes of a series, what the page says of it is true, and she can go on" {
  set_time_limit(120s)
  (fault, twin) = (each(Fault.all), each(Twin.all))
  meanwhile = each("nothing", "reload", "new password", "two days")
  at_new_dish((first_login, id, tab) => {
    var ann = first_login, said = ""
    fill(tab, [("Take by", "brightness"), ("Brightness", "30")])
    if twin is :before_her_press { photograph(ann, id, [0]) }
    set_fault(tab, fault)
    tab.click(take_shots)

    // This keeps the page from finding out at once.
    tab.set_network(:lost_request(1_000), only: "POST /dishes", optional: true)
    if twin is :after_her_press { photograph(ann, id, [0]) }
    wait(90s)
    said += tab.screen()
    match meanwhile {
      "new password" => ann = change_password(ann)
      "two days" => move_clock(48h)
      else => {}
    }

    wait(5s)
    tab.set_network(:ok)
    if meanwhile != "nothing" { tab.reload() }
    if meanwhile == "new password" { log_in(tab, "ann", newer_password) }
    try_again_if_offered(tab)
    said += tab.screen()

    hers = count(ann, id) - if twin is :no_twin { 0 } else { 1 }
    (said_taken, said_not_taken) = (said.contains("Took 1 picture."), said.contains(dish_changed))
    expect if hers == 1 { not said_not_taken } else { hers == 0 and not said_taken }
    expect said_taken or said_not_taken or said.contains(too_late)
    expect meanwhile == "two days" or not said.contains(too_late)

    before = count(ann, id)
    tab.reload()
    tab.click(take_shots)
    expect count(ann, id) == before + 1
  })
}

test "whatever fails, the page ends up knowing whether its one shot was taken" {
  set_time_limit(120s)
  at_new_dish((ann, id, tab) => {
    simulate(() => tab.click(take_shots))
    wait(2m)
    try_again_if_offered(tab)
    wait(1m)
    expect not tab.is_visible(role(:button, "Try again"))
    expect count(ann, id) == if tab.is_visible("Took 1 picture.") { 1 } else { 0 }
    expect count(ann, id) == 1 or refusals(tab).size == 1
  })
}
