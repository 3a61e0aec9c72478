// How the spots of some links are marked, whether or not those have been submitted.
import /share/label { Label }
import /share/wire { Link }

// What a spot is in some links, and how it's marked.
pub table Role | letters: Str | words: Str {
  mother       | "M"          | "mother"
  daughter     | "D"          | "daughter"
  both         | "DM"         | "daughter and mother"
}

pub fn roles(links: [Link]) -> Map<Label, Role> {
  var found = Map<Label, Role>()
  for link in links { found[link.child] = :daughter }
  for link in links {
    found[link.parent] = if found.get(link.parent) is some(:daughter | :both) {
      :both
    } else {
      :mother
    }
  }

  found
}

test "a spot that's a daughter in one link and a mother in others is marked as both" {
  spots = List.filled_by(4, at => Label { picture: at + 1, spot: 1 })
  links = [(1, 2), (0, 1), (1, 3)].map(((parent, child)) => Link {
    parent: spots[parent],
    child: spots[child],
  })

  expect spots.map(spot => roles(links)[spot]) == [:mother, :both, :daughter, :daughter]
}
