// Joining, logging in and logging out on the page.
import test_tabs { css, open_tab, wait }
import server/scenarios { anonymous }
import ./page_steps {
  at_pictured_dish, change_password, join_code, joined, link, listed_links, log_in, name_of,
  new_dish, newer_password, password, play, refusals, visit_as,
}

with scenarios, test_tabs

test "a refusal to join is a sentence, and keeps all but the password" {
  (name, secret, code, sentence) = each(
    (
      "ann",
      password,
      "autumn-class",
      "That joining code is wrong. Ask your instructor for the right one.",
    ),
    ("ida", password, join_code, "That name is taken. If it's yours, log in."),
    ("", password, join_code, "That isn't a valid name."),
    ("ann", "short", join_code, "The password is too short. It needs at least 8 characters."),
  )

  play(() => {
    tab = open_tab("/")
    tab.click("New here? Join")
    tab.type("Name", name)
    tab.type("Password", secret)
    tab.type("Joining code, if you have one", code)
    tab.click("Join")
    expect refusals(tab) == [sentence]
    expect tab.value("Name") == name and tab.value("Password") == ""
    expect tab.value("Joining code, if you have one") == code

    tab.type("Name", "ann")
    tab.type("Password", password)
    tab.type("Joining code, if you have one", join_code)
    tab.click("Join")
    expect tab.texts(css(".account")) == ["ann"]
  })
}

test "a wrong password is refused, and the right one logs in for good" {
  play(() => {
    _ = joined("ann")
    tab = open_tab("/")
    log_in(tab, "ANN", "not hers")
    expect refusals(tab) == ["Those details don't match an account."]
    expect tab.value("Name") == "ANN" and tab.value("Password") == ""

    log_in(tab, "ANN")
    tab.reload()
    expect tab.texts(css(".account")) == ["ann"]
  })
}

test "a lost reply to joining or logging in doesn't stand in the way of the next try" {
  play(() => {
    tab = open_tab("/")
    tab.click("New here? Join")
    tab.type("Name", "ann")
    tab.type("Password", password)
    tab.type("Joining code, if you have one", join_code)
    tab.set_network(:lost_reply(2))
    tab.click("Join")
    wait(1m)
    expect refusals(tab) == ["No reply came, but you may have joined. Try logging in."]

    tab.click("Already a member? Log in")
    log_in(tab, "ann")
    wait(1m)
    expect refusals(tab) == ["No reply came. Try again."]
    log_in(tab, "ann")
    expect tab.texts(css(".account")) == ["ann"]
  })
}

test "a dead token leads to logging in, and then back to the same address" {
  play(() => {
    ann = joined("ann")
    id = new_dish(ann)
    tab = visit_as("ann", "/")
    _ = change_password(ann)

    control = each("Start a new dish", name_of(id))
    tab.click(control)
    expect tab.is_visible("Log in") and not tab.is_visible("Log out")
    log_in(tab, "ann", newer_password)
    expect tab.texts(css("h1")) == [if control == name_of(id) { name_of(id) } else { "My dishes" }]
  })
}

test "logging out ends the token, in every tab" {
  play(() => {
    _ = joined("ann")
    (tab, other) = (visit_as("ann", "/"), open_tab("/", browser: "ann"))
    (_, rest) = tab.received_text().cut_text(`"token":"`)
    (token, _) = (rest else panic("she has logged in")).cut('"')
    holder = anonymous().with_header("authorization", "Bearer {token}")
    expect holder.get("/dishes").status() == 200 and other.is_visible("Log out")

    is_lost = each(false, true)
    if is_lost { tab.set_network(:lost_request(1)) }
    tab.click("Log out")
    if is_lost { wait(15s) }
    expect holder.get("/dishes").status() == 401
    expect tab.is_visible("Log in") and other.is_visible("Log in") and refusals(tab) == []
  })
}

test "a logout that never reaches the server says so, and keeps her links" {
  at_pictured_dish((_, id, tab) => {
    link(tab, "p1s1", "p2s1")
    tab.set_network(:lost_request(1_000), only: "POST /logout")
    tab.click("Log out")
    wait(1m)
    expect tab.is_visible("Log in") and tab.has_text(css("body"), "may still be signed in")

    log_in(tab, "ann")
    tab.visit("/dish/{id}")
    expect listed_links(tab) == ["p1s1 → p2s1"]
  })
}
