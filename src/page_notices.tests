// The page says that something was saved only if it was.
import test_tabs { BrowserTab, wait }
import server/scenarios { kill, set_disk_fault }
import ./page_steps {
  at_pictured_dish, change_password, confirm, link, listed_links, log_in, refusals, shown_numbers,
  take_shots,
}

with scenarios, test_tabs

// Whether the page says so anywhere, in its own words or in Stet's.
fn says_saved(tab: BrowserTab) -> Bool {
  text = tab.screen().replace("may not have been saved", "")
  ["saved", "Saved", "Took", "were submitted"].any(words => text.contains(words))
}

test "a submission that's made offline is only said to have failed, and can be made again" {
  set_time_limit(120s)
  at_pictured_dish((ann, id, tab) => {
    link(tab, "p1s1", "p2s1")
    tab.set_network(:offline)
    always(
      () => not says_saved(tab),
      () => {
        confirm(tab)
        wait(10m)
      },
    )

    expect refusals(tab).has("The server can't be reached. Please try again.")
    tab.set_network(:ok)
    wait(1m)
    expect not ann.get("/dishes/{id}").contains("score") and listed_links(tab) == ["p1s1 → p2s1"]
    confirm(tab)
    expect tab.is_visible("You submitted 1 link.") and refusals(tab) == []
  })
}

// Each write that a student can ask for while there's something on the screen to read again.
type Write = shots | submission | new_dish | login

// None of these lets a write be saved, or the page be read again.
type Trouble = offline | server_down | all_lost | disk_full

test "no write that fails is said to be saved, whatever stops it" {
  set_time_limit(120s)
  (write, trouble) = (each(Write.all), each(Trouble.all))
  at_pictured_dish((ann, _, tab) => {
    if write is :new_dish { tab.click("My dishes") }
    if write is :login {
      _ = change_password(ann)
      tab.click(take_shots)
    }

    match trouble {
      :offline => tab.set_network(:offline)
      :server_down => kill()
      :all_lost => tab.set_network(:lost_request(1_000), only: "/")
      :disk_full => {
        set_disk_fault(:full, optional: true)
        tab.set_network(:lost_request(1_000), only: "GET /dishes", optional: true)
      }
    }

    always(
      () => not says_saved(tab),
      () => {
        match write {
          :shots => tab.click(take_shots)
          :submission => confirm(tab)
          :new_dish => tab.click("Start a new dish")
          :login => log_in(tab, "ann")
        }

        wait(1m)
        expect not refusals(tab).is_empty()

        // A dialog covers the page, and draws notices afresh.
        if write is :shots | :submission {
          tab.click("Submit…")
          wait(5s)
        }
      },
    )
  })
}

test "a write that's saved is said to be, even if the page can't then be read again" {
  is_submission = each(false, true)
  at_pictured_dish((_, _, tab) => {
    tab.set_network(:lost_request(1_000), only: "GET /dishes")
    if is_submission { confirm(tab) } else { tab.click(take_shots) }
    wait(10s)
    expect tab.is_visible(
      if is_submission { "Your links were submitted." } else { "Took 1 picture." }
    )
    expect says_saved(tab)
    expect refusals(tab)
      == ["This page couldn't be brought up to date. It will keep trying. Dismiss"]

    tab.set_network(:ok)
    wait(1m)
    expect refusals(tab) == []
    expect if is_submission {
      tab.is_visible("You submitted no links.")
    } else {
      shown_numbers(tab) == [2, 3]
    }
  })
}
