// Submitting on the page.
import test_tabs { css, open_tab, role, wait }
import server/scenarios { TestClient }
import ./page_steps {
  at_pictured_dish, change_password, confirm, Fault, link, listed_links, log_in, newer_password,
  refusals, set_fault, shown_numbers, submit, submitted, take_shots,
}
import ../share/wire { SubmissionView }

with scenarios, test_tabs

const other_links = "This dish was already submitted with other links, "
  + "so the ones that you confirmed here weren't scored."

fn submitted_links(student: TestClient, id: Str) -> List<Text> {
  submitted(student, id).links.map(link => "{link.parent} → {link.child}")
}

test "links outlast a dead token, and are submitted only once she confirms" {
  at_pictured_dish((first_login, id, tab) => {
    link(tab, "p1s1", "p2s1")
    link(tab, "p1s2", "p2s3")
    ann = change_password(first_login)
    confirm(tab)
    expect listed_links(tab) == [] and tab.count(css(".spot")) == 0
    log_in(tab, "ann", newer_password)
    expect listed_links(tab) == ["p1s1 → p2s1", "p1s2 → p2s3"]

    tab.click("Submit…")
    expect tab.is_visible("Submit 2 links?") and tab.has_text(css("dialog"), "This is final.")
    if each(false, true) { tab.click("Cancel") } else { tab.press("escape") }
    expect not ann.get("/dishes/{id}").contains("score")

    wait(1s)
    confirm(tab)
    expect submitted_links(ann, id) == ["p1s1 → p2s1", "p1s2 → p2s3"]
    expect listed_links(tab) == submitted_links(ann, id) and refusals(tab) == []
  })
}

test "a submitted dish shows its score, verdicts and pictures, and offers no change" {
  at_pictured_dish((ann, id, tab) => {
    // These links have a different count of each verdict.
    var links = List<(Text, Text)>()
    for mother in 1..=6 {
      for daughter in 1..=6 { links.push(("p1s{mother}", "p2s{daughter}")) }
    }

    links += List.filled(11, links[0])
    submit(ann, id, links)
    SubmissionView { score, links: judged } = submitted(ann, id)
    expect Set.of([score.correct, score.wrong, score.repeats, score.missed, 0]).size == 5

    controls = [take_shots, "Use as mother (M)", "Link as daughter (D)", "Submit…"]
    expect controls.all(control => tab.is_visible(control))
    tab.reload()
    expect not controls.any(control => tab.is_visible(control))
    expect tab.count(css("aside button, input")) == 0 and shown_numbers(tab) == [1, 2]
    expect tab.is_visible("Score: {score.percent}%") and tab.count(css(".mark")) == 12
    expect tab.texts(css(".counts li")) == [
      "Correct: {score.correct}",
      "Wrong: {score.wrong}",
      "Repeats: {score.repeats}",
      "Missed: {score.missed}",
    ]

    expect tab.texts(css(".links li")) == judged.map(link => {
      "{link.parent} → {link.child} " + match link.verdict {
        :correct => "✓ Correct"
        :wrong => "✗ Wrong"
        :repeat => "↻ Repeat"
      }
    })
  })
}

test "what's submitted is what's listed as she confirms, though another tab has changed it" {
  at_pictured_dish((ann, id, tab) => {
    other = open_tab("/dish/{id}", browser: "ann")
    link(tab, "p1s1", "p2s1")
    tab.click("Submit…")
    link(other, "p1s2", "p2s2")
    expect tab.is_visible("Submit 2 links?")

    // A change that this tab hasn't heard of isn't listed, so it isn't sent.
    tab.store(
      :unsent,
      "links/{id}",
      `{"links":[{"parent":"p1s5","child":"p2s5"}]}`,
      is_heard: false,
    )
    tab.click("Submit for good")
    expect submitted_links(ann, id) == ["p1s1 → p2s1", "p1s2 → p2s2"]
  })
}

test "a submission that's lost keeps its links, and one whose reply is lost shows its score" {
  at_pictured_dish((ann, id, tab) => {
    link(tab, "p1s1", "p2s1")
    tab.set_network(:lost_request(1))
    confirm(tab)
    wait(1m)
    expect refusals(tab)
      == ["No reply came, so the dish may not be submitted. It's safe to submit again."]

    tab.set_network(:lost_reply(1))
    confirm(tab)
    wait(1m)
    expect submitted_links(ann, id) == ["p1s1 → p2s1"]
    expect tab.is_visible("You submitted 1 link.") and refusals(tab) == []
  })
}

test "she's told if the dish had been submitted from somewhere else" {
  at_pictured_dish((ann, id, tab) => {
    link(tab, "p1s1", "p2s1")
    submit(ann, id, [])
    if each(false, true) {
      confirm(tab)
      expect refusals(tab) == [other_links]
    } else {
      tab.click(take_shots)
      expect refusals(tab) == ["This dish has already been submitted, so it can't be changed."]
    }

    expect tab.is_visible("You submitted no links.")
  })
}

test "she's told that the dish was already submitted, even with the very links that she confirms" {
  at_pictured_dish((ann, id, tab) => {
    link(tab, "p1s1", "p2s1")
    submit(ann, id, [("p1s1", "p2s1")])
    confirm(tab)
    expect refusals(tab) == ["This dish has already been submitted, so it can't be changed."]
    expect tab.is_visible("You submitted 1 link.")
  })
}

test "she's told if a late list was scored in place of the one that she confirmed after it" {
  at_pictured_dish((ann, id, tab) => {
    link(tab, "p1s1", "p2s1")
    set_fault(tab, :late_request)
    confirm(tab)
    wait(30s)
    expect tab.has_text(role(:alert), "No reply came")
    link(tab, "p1s2", "p2s2")
    wait(1m)
    expect submitted_links(ann, id) == ["p1s1 → p2s1"]

    set_fault(tab, :lost_request)
    tab.click("Submit…")
    expect tab.is_visible("Submit 2 links?")
    tab.click("Submit for good")
    wait(1m)
    expect tab.is_visible("You submitted 1 link.") and refusals(tab) == [other_links]
  })
}

test "however she comes to see a score, she's warned just if it isn't of the links she confirmed" {
  set_time_limit(120s)
  (spots, is_hers) = each<(List<Int>, Bool)>(
    ([1, 2], true),
    ([2, 1], true),
    ([1], false),
    ([1, 3], false),
    ([1, 2, 3], false),
  )

  fault = each<Fault>(:no_fault, :lost_reply, :lost_request, :late_request)
  way_back = each("shown again", "reload", "new tab")
  elsewhere = spots.map(spot => ("p1s{spot}", "p2s{spot}"))
  at_pictured_dish((ann, id, first_tab) => {
    var tab = first_tab
    link(tab, "p1s1", "p2s1")
    link(tab, "p1s2", "p2s2")

    // The other list gets there first, and after her press if hers is held up.
    is_held_up = fault is :lost_request | :late_request
    if not is_held_up { submit(ann, id, elsewhere) }
    set_fault(tab, fault)
    confirm(tab)
    wait(30s)
    if is_held_up {
      submit(ann, id, elsewhere)
    } else {
      expect refusals(tab).has(other_links) == not is_hers
    }

    tab.hide()
    match way_back {
      "shown again" => tab.show()
      "reload" => tab.reload()
      else => tab = open_tab("/dish/{id}", browser: "ann")
    }

    wait(1m)
    expect listed_links(tab) == spots.map(spot => "p1s{spot} → p2s{spot}")
    expect refusals(tab).has(other_links) == not is_hers
  })
}

test "a tab knows which links it confirmed, whatever the browser's storage holds" {
  at_pictured_dish((ann, id, tab) => {
    other = open_tab("/dish/{id}", browser: "ann")
    link(tab, "p1s1", "p2s1")
    link(tab, "p1s2", "p2s2")
    is_full = each(false, true)
    tab.set_storage_full(is_full)
    set_fault(tab, :lost_request)
    confirm(tab)

    tab.set_storage_full(false)
    other.click("Remove p1s2 → p2s2")
    confirm(other)
    tab.hide()
    tab.show()
    expect submitted_links(ann, id) == ["p1s1 → p2s1"]
    expect refusals(tab) == [other_links] and refusals(other) == []
  })
}

test "a browser whose submission failed shows the links that another submitted, and says so" {
  at_pictured_dish((_, id, tab) => {
    link(tab, "p1s1", "p2s1")
    tab.set_network(:offline)
    confirm(tab)
    wait(1m)
    expect refusals(tab).has("The server can't be reached. Please try again.")

    other = open_tab("/dish/{id}", browser: "phone")
    log_in(other, "ann")
    link(other, "p1s2", "p2s2")
    confirm(other)
    expect other.is_visible("You submitted 1 link.") and refusals(other) == []

    tab.set_network(:ok)
    tab.reload()
    expect listed_links(tab) == ["p1s2 → p2s2"] and refusals(tab) == [other_links]
    expect tab.count(css(".mark")) == 2
    expect tab.texts(css("[data-marks=p1s2]")) == ["M"]
      and tab.texts(css("[data-marks=p2s2]")) == ["D"]
  })
}
