// The page with as many dishes, pictures and links as a student may have.
import test_tabs { css }
import server/scenarios
import ./page_steps {
  at_pictured_dish, choose, confirm, joined, name_of, new_dish, photograph, play, refusals,
  saved_pictures, shown_numbers, submit, visit_as,
}

with scenarios, test_tabs

test "everything can be reached at the limits, and a name is shown as it's written" {
  set_time_limit(5m)
  play(() => {
    name = "cy & <i>"
    _ = new_dish(joined("ann"))  // This pushes the last of the others to a second page.
    cy = joined(name)
    ids = List.filled_by(200, _ => new_dish(cy))
    id = ids[199]
    photograph(cy, id, [0, 1_500])
    photograph(cy, id, List.filled(998, 1_500), brightness: 1)
    links: List<(Text, Text)> = List.filled(1_999, ("p1s1", "p2s1"))
    submit(cy, id, links + [("p2s2", "p1s2")])

    tab = visit_as(name, "/")
    expect tab.texts(css("tbody a")) == ids.map(name_of) and tab.texts(css(".account")) == [name]
    tab.click("Start a new dish")
    expect refusals(tab) == ["You have too many dishes."]

    tab.click(css("a", text: name_of(id)))
    expect shown_numbers(tab) == [999, 1_000] and tab.count(css(".links li")) == 2_000
    expect tab.texts(css(".links li:last-child")) == ["p2s2 → p1s2 ✗ Wrong"]

    ida = visit_as("ida", "/class/results")
    first_page = ida.texts(css("tbody td:nth-child(2)"))
    ida.click("Next page")
    expect first_page[1..] + ida.texts(css("tbody td:nth-child(2)")) == ids.map(name_of)
    expect ida.texts(css("td.name")) == [name] and not ida.is_visible("Next page")
    ida.click("True tree")
    expect ida.texts(css("h1")) == [name]
  })
}

test "a 2,001st link is refused, and the 2,000 are submitted" {
  set_time_limit(5m)
  at_pictured_dish((ann, id, tab) => {
    photograph(ann, id, List.filled(7, 1_500))
    spots = saved_pictures(ann, id).flat_map(picture => picture.spots).map(spot => spot.label)
    pairs = spots.flat_map(
      parent => spots.map(child => "\{\"parent\":\"{parent}\",\"child\":\"{child}\"}")
    )
    tab.store(:unsent, "links/{id}", "\{\"links\":[{pairs[..1_999].join(",")}]}")
    tab.reload()
    choose(tab, "p9s1")
    tab.press("m")
    for daughter in ["p9s2", "p9s3"] {
      choose(tab, daughter)
      tab.press("d")
    }

    expect tab.is_visible("That link wasn't added, since a dish can have only 2,000.")
    confirm(tab)
    sent = ann.get("/dishes/{id}/submission")
    expect sent.int_at("links.size") == 2_000 and sent.text_at("links.1999.child") == "p9s2"
  })
}
