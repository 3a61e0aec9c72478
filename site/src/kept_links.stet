// A list of links that the browser keeps for a dish: those that a student is still making, or those
// that she last confirmed.
import json { Json }
import /share/wire { Link, max_links, SubmissionView }

pub data KeptLinks is Json { links: List<Link> = [] }

pub type Addition = added | already_listed | too_many

pub fn KeptLinks.add(edit self, link: Link) -> Addition {
  claim (result is :already_listed) == (old @links).has(link)
  claim (result is :added) == (not (old @links).has(link) and old @links.size < 2_000)
  claim @links == if result is :added { old @links + [link] } else { old @links }

  if @links.has(link) { return :already_listed }
  if @links.size >= max_links { return :too_many }
  @links.push(link)
  :added
}

// This goes by the link and not its place, since another tab may have changed the list.
pub fn KeptLinks.remove(edit self, link: Link) {
  claim @links == (old @links).filter(other => other != link)

  @links = @links.filter(other => other != link)
}

// Whether these links and no others were scored. Their order makes no difference to the score.
pub fn KeptLinks.is_scored_by(self, submission: SubmissionView) -> Bool {
  Set.of(submission.links.map(scored => scored.link())) == Set.of(@links)
}
