// The page says that something was saved only if it was.
import test_tabs { BrowserTab, css, wait }
import server/scenarios { kill, start }
import ./page_steps { at_pictured_dish, count, link, listed_links, refusals, take_shots }

with scenarios, test_tabs

fn says_saved(tab: BrowserTab) -> Bool { tab.has_text(css("body"), "saved") }

fn confirm(tab: BrowserTab) {
  tab.click("Submit…")
  tab.click("Submit for good")
}

test "a submission that's made offline is only said to have failed, and can be made again" {
  set_time_limit(120s)
  at_pictured_dish((ann, id, tab) => {
    link(tab, "p1s1", "p2s1")
    tab.set_network(:offline)
    always(
      () => not says_saved(tab),
      () => {
        confirm(tab)
        wait(10m)
      },
    )

    expect refusals(tab).has("The server can't be reached. Please try again.")
    tab.set_network(:ok)
    wait(1m)
    expect not ann.get("/dishes/{id}").contains("score") and listed_links(tab) == ["p1s1 → p2s1"]
    confirm(tab)
    expect tab.is_visible("You submitted 1 link.") and refusals(tab) == []
  })
}
