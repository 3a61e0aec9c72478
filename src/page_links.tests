// Making links on the page, and keeping them.
import test_tabs { css, open_tab }
import server/scenarios
import ./page_steps {
  at_pictured_dish, change_password, choose, joined, link, listed_links, log_in, name_of, new_dish,
  newer_password, photograph, refusals, take_shots,
}

with scenarios, test_tabs

test "links are listed in order, once each, and marked on their spots until they're removed" {
  at_pictured_dish((_, _, tab) => {
    link(tab, "p1s1", "p2s1")
    link(tab, "p1s1", "p2s2")
    link(tab, "p1s2", "p2s3")
    link(tab, "p1s1", "p2s1")
    expect listed_links(tab) == ["p1s1 → p2s1", "p1s1 → p2s2", "p1s2 → p2s3"]
    expect tab.is_visible("p1s1 → p2s1 is already listed.")
    expect tab.texts(css(".mark")) == ["M", "M", "D", "D", "D"]

    tab.click("Remove p1s1 → p2s2")
    tab.reload()
    expect listed_links(tab) == ["p1s1 → p2s1", "p1s2 → p2s3"] and tab.count(css(".mark")) == 4
    for (label, letter) in [("p1s1", "M"), ("p1s2", "M"), ("p2s1", "D"), ("p2s3", "D")] {
      expect tab.texts(css("[data-marks={label}]")) == [letter]
    }

    // The other way round is another link.
    link(tab, "p2s1", "p1s1")
    expect listed_links(tab) == ["p1s1 → p2s1", "p1s2 → p2s3", "p2s1 → p1s1"]
  })
}

test "the keyboard links spots of any pictures, and never a spot to itself" {
  at_pictured_dish((_, _, tab) => {
    choose(tab, "p1s4")
    for key in ["d", "m", "d"] { tab.press(key) }
    expect listed_links(tab) == []

    tab.type("Take by", "brightness")
    tab.type("Brightness", "30")
    tab.type("Shots", "2")
    tab.click(take_shots)
    for daughter in ["p4s2", "p4s1"] {
      choose(tab, daughter)
      tab.press("d")
    }

    tab.click(take_shots)
    expect listed_links(tab) == ["p1s4 → p4s2", "p1s4 → p4s1"]
  })
}

test "links belong to one dish and one account, and wait for her next login" {
  at_pictured_dish((ann, id, tab) => {
    other_dish = new_dish(ann)
    photograph(ann, other_dish, [0, 60])
    _ = joined("bo")
    link(tab, "p1s1", "p2s1")
    tab.click("My dishes")
    tab.click(name_of(other_dish))
    expect listed_links(tab) == [] and tab.is_visible("You have no links.")

    left_open = open_tab("/dish/{id}", browser: "ann")
    expect listed_links(left_open) == ["p1s1 → p2s1"]
    tab.click("Log out")
    log_in(tab, "bo")
    for step in 0..4 {
      expect not tab.screen().contains("p1s1") and tab.count(css(".spot")) == 0
      if step < 2 { tab.back() } else { tab.forward() }
    }

    tab.visit("/dish/{id}")
    expect refusals(tab) == ["That dish wasn't found."]
    for either in [tab, left_open] {
      expect not either.screen().contains("p1s1") and either.count(css(".spot")) == 0
    }

    tab.click("Log out")
    log_in(tab, "ann")
    tab.click(name_of(id))
    expect listed_links(tab) == ["p1s1 → p2s1"]
  })
}

test "two tabs keep one list, and lose none of each other's links" {
  at_pictured_dish((_, id, tab) => {
    other = open_tab("/dish/{id}", browser: "ann")
    link(tab, "p1s1", "p2s1")
    link(other, "p1s2", "p2s2")
    link(tab, "p1s3", "p2s3")
    other.click("Remove p1s1 → p2s1")
    for either in [tab, other] {
      expect listed_links(either) == ["p1s2 → p2s2", "p1s3 → p2s3"]
    }
  })
}

test "if her token dies and Bo logs in, none of her tabs goes on showing her work" {
  at_pictured_dish((ann, id, tab) => {
    _ = joined("bo")
    link(tab, "p1s1", "p2s1")
    left_open = open_tab("/dish/{id}", browser: "ann")
    _ = change_password(ann)
    tab.click(take_shots)
    log_in(tab, "bo")
    expect refusals(tab) == ["That dish wasn't found."]
    for either in [tab, left_open] {
      expect not either.screen().contains("p1s1") and either.count(css(".spot")) == 0
    }

    tab.click("Log out")
    log_in(tab, "ann", newer_password)
    tab.click(name_of(id))
    expect listed_links(tab) == ["p1s1 → p2s1"]
  })
}
