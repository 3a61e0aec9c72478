// Listing and starting dishes on the page.
import test_tabs { css, wait }
import server/scenarios
import ./page_steps { joined, name_of, new_dish, play, refusals, submit, visit_as }

with scenarios, test_tabs

test "a newcomer starts a dish, which has its own address" {
  play(() => {
    ann = joined("ann")
    tab = visit_as("ann", "/")
    expect tab.has_text(css("main"), "You have no dishes yet. Press “Start a new dish”")

    tab.double_click("Start a new dish")
    listed = ann.get("/dishes")
    id = listed.text_at("dishes.0.id")
    expect listed.int_at("dishes.size") == 1 and tab.address() == "/dish/{id}"

    tab.reload()
    expect tab.texts(css(".heading")) == ["{name_of(id)} At minute 0, with no pictures"]
    expect ann.with_header("accept", "text/html").get("/dish/{id}").contains("<title>Cells")
  })
}

test "a lost reply starts just one dish" {
  play(() => {
    ann = joined("ann")
    tab = visit_as("ann", "/")
    tab.set_network(:lost_reply(1))
    tab.click("Start a new dish")
    wait(1m)
    expect ann.get("/dishes").int_at("dishes.size") == 1 and tab.address().starts_with("/dish/")
  })
}

test "the list has each dish's minute, pictures and score, and nobody else's" {
  play(() => {
    (ann, bo) = (joined("ann"), joined("bo"))
    (first, second, his) = (new_dish(ann), new_dish(ann), new_dish(bo))
    shot = `{"minute":1500,"brightness":9,"area":{"x":0,"y":0,"width":9,"height":9}}`
    _ = ann.post("/dishes/{first}/pictures", "\{\"shots\":[{shot},{shot}]}")
    submit(ann, second, [])

    tab = visit_as("ann", "/")
    expect tab.texts(css("tbody tr"))
      == ["{name_of(first)} 1,500 2 Not submitted", "{name_of(second)} 4,320 0 0%"]

    tab.visit("/dish/{his}")
    expect refusals(tab) == ["That dish wasn't found."]
  })
}
