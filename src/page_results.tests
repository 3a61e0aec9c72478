// What an instructor sees on the page.
import test_tabs { css }
import server/scenarios { anonymous, as_user, TestClient }
import ./page_steps {
  joined, name_of, new_dish, password, photograph, play, refusals, submit, submitted, visit_as,
}

with scenarios, test_tabs

fn instructor() -> TestClient {
  as_user("ida").with_login(anonymous().post("/login", "name=ida&password={password}", :form))
}

// Each of a document's tags of this kind, as a selector, such as line[x1='40'][y1='47'].
fn selectors(document: Str, tag: Str) -> List<Text> {
  document.split_text("<{tag} ").list()[1..].map(rest => {
    (attributes, _) = rest.cut('>')
    "{tag}[{attributes.trim_suffix("/").replace("' ", "'][")}]"
  })
}

test "an instructor sees every dish, and a submitted one's tree as its route draws it" {
  play(() => {
    (bo, ann) = (joined("bo"), joined("ann"))
    (his, first, second) = (new_dish(bo), new_dish(ann), new_dish(ann))
    photograph(ann, second, [0, 1_500])
    submit(ann, second, List.filled_by(6, at => ("p1s1", "p2s{at + 1}")))
    percent = submitted(ann, second).score.percent

    tab = visit_as("ida", "/")
    tab.click("Results")
    expect tab.texts(css("tbody tr")) == [
      "bo {name_of(his)} 0 0 Not submitted",
      "ann {name_of(first)} 0 0 Not submitted",
      "ann {name_of(second)} 4,320 2 {percent}% True tree",
    ]

    tab.click("True tree")
    tab.reload()
    expect tab.texts(css("h1, h2")) == ["ann", "{name_of(second)}. Score: {percent}%"]
    drawn = instructor().get("/results/{second}/tree").body
    for tag in ["line", "circle", "text", "g"] {
      wanted = selectors(drawn, tag)
      expect wanted.size > 0 and tab.count(css(tag)) == wanted.size
      for selector in wanted.first_items(40) + wanted.last_items(10) {
        expect tab.count(css(selector)) == wanted.count(other => other == selector)
      }
    }

    for count in tab.texts(css(".tree li")) { expect drawn.contains(">{count}<") }
    expect drawn.replace("\n", " ").contains("<p>{tab.texts(css(".tree p"))[0]}</p>")

    tab.visit("/class/trees/{first}")
    expect refusals(tab)
      == ["That dish hasn't been submitted, so its true tree can't be shown yet."]
  })
}

test "the page and the route sum up a dish that was never lit alike, but for how they write 0" {
  play(() => {
    ann = joined("ann")
    id = new_dish(ann)
    submit(ann, id, [])
    (ida, tab) = (instructor(), visit_as("ida", "/class/trees/{id}"))
    divisions = ida.get("/results/{id}").int_at("divisions")
    drawn = ida.get("/results/{id}/tree").body.replace("\n", " ")

    rest = "taken, the dish had {divisions} divisions. In the dark it would have had {divisions}. "
      + "Each line is a true cell, and each dot is a sighting of it."
    expect tab.texts(css(".tree p")) == ["With no pictures {rest}"]
    expect drawn.contains("<p>With 0 pictures {rest}</p>")

    for (kind, words) in [
      ("found", "0 found"),
      ("missed", "0 seen but missed"),
      ("unseen", "{2 * divisions} with mother or daughter never seen"),
      ("wrong", "0 claimed wrongly"),
    ] {
      expect tab.texts(css(".tree li.{kind}")) == [words]
      expect drawn.contains("<li class='{kind}'>{words}</li>")
    }
  })
}

test "the page and the route count a tree's pictures alike" {
  (pictures, opening) = each((1, "With 1 picture taken"), (1_000, "With 1,000 pictures taken"))
  play(() => {
    ann = joined("ann")
    id = new_dish(ann)
    photograph(ann, id, List.filled(pictures, 0))
    submit(ann, id, [])
    expect visit_as("ida", "/class/trees/{id}").texts(css(".tree p"))[0].starts_with(opening)
    expect instructor().get("/results/{id}/tree").contains("<p>{opening}")
  })
}

test "a student is offered no results, and is refused at their addresses" {
  play(() => {
    ann = joined("ann")
    id = new_dish(ann)
    submit(ann, id, [])
    tab = visit_as("ann", "/")
    expect tab.texts(css("nav a")) == ["My dishes"]
    for address in ["/class/results", "/class/trees/{id}"] {
      tab.visit(address)
      expect refusals(tab) == ["Only an instructor can see that."]
        and tab.count(css("svg, table")) == 0
    }

    expect not tab.received_text().contains("born_at")
  })
}
