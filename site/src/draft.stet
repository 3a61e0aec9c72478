// The links that a student has made in a dish, and hasn't submitted.
import json { Json }
import /share/label { Label }
import /share/wire { Link, max_links, SubmissionView }

pub data Draft is Json { links: List<Link> = [] }

pub type Addition = added | already_listed | too_many

pub fn Draft.add(edit self, link: Link) -> Addition {
  claim (result is :already_listed) == (old @links).has(link)
  claim (result is :added) == (not (old @links).has(link) and old @links.size < 2_000)
  claim @links == if result is :added { old @links + [link] } else { old @links }

  if @links.has(link) { return :already_listed }
  if @links.size >= max_links { return :too_many }
  @links.push(link)
  :added
}

// This goes by the link and not its place, since another tab may have changed the list.
pub fn Draft.remove(edit self, link: Link) {
  claim @links == (old @links).filter(other => other != link)

  @links = @links.filter(other => other != link)
}

// Whether these links and no others were scored. Their order makes no difference to the score.
pub fn Draft.is_scored_by(self, submission: SubmissionView) -> Bool {
  scored = submission.links.map(link => Link { parent: link.parent, child: link.child })
  Set.of(scored) == Set.of(@links)
}

// What a spot is in some links, and how it's marked.
pub table Role | letters: Str | words: Str {
  mother       | "M"          | "mother"
  daughter     | "D"          | "daughter"
  both         | "DM"         | "daughter and mother"
}

pub fn roles(links: [Link]) -> Map<Label, Role> {
  var found = Map<Label, Role>()
  for link in links { found[link.child] = :daughter }
  for link in links {
    found[link.parent] = if found.get(link.parent) is some(:daughter | :both) {
      :both
    } else {
      :mother
    }
  }

  found
}

test "a spot that's a daughter in one link and a mother in others is marked as both" {
  spots = List.filled_by(4, at => Label { picture: at + 1, spot: 1 })
  links = [(1, 2), (0, 1), (1, 3)].map(((parent, child)) => Link {
    parent: spots[parent],
    child: spots[child],
  })

  expect spots.map(spot => roles(links)[spot]) == [:mother, :both, :daughter, :daughter]
}
