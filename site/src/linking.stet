// Making and removing a dish's links.
import storage
import ./kept_links { KeptLinks }
import ./words
import /share/label { Label }
import /share/wire { Link }

pub helper linker(dish_id: Str, is_in_play: Bool) {
  // Each account has its own `:unsent` area, which waits for its next login.
  live stored = storage.slot("links/{dish_id}", KeptLinks {}, area: :unsent)
  pub live links = @stored.value.links
  pub var mother: Label? = none
  pub var news = ""

  // A browser has only a few megabytes for all dishes.
  task tidy_up {
    run while not is_in_play and not @links.is_empty()

    @stored.set(KeptLinks {})
  }

  pub fn choose_mother(spot: Label?) {
    if spot is none { return }
    @mother = spot
    @news = ""
  }

  pub fn link_to(spot: Label?) -> Link? {
    link = Link { parent: try @mother, child: try spot }
    if link.parent == link.child { none } else { link }
  }

  pub fn add_daughter(spot: Label?) {
    link = link_to(spot) else return
    @news = match @stored.change(kept => kept.add(link)) {
      :added => "Linked {words.link(link)}."
      :already_listed => "{words.link(link)} is already listed."
      :too_many => "That link wasn't added, since a dish can have only 2,000."
    }
  }

  pub fn remove(link: Link) {
    @stored.change(kept => kept.remove(link))
    @news = "Removed {words.link(link)}."
  }
}

pub view LinkButtons(work: linker, chosen: Label?) {
  <div class="tools">
    <button disabled={chosen is none} aria-keyshortcuts="M" on.click={work.choose_mother(chosen)}>
      "Use as mother (M)"
    </button>
    <button
      disabled={work.link_to(chosen) is none}
      aria-keyshortcuts="D"
      on.click={work.add_daughter(chosen)}
    >
      "Link as daughter (D)"
    </button>
    <span class="linking" role="status">
      if work.mother is some(mother) {
        "Mother: {mother}. Now choose a daughter's spot. "
      } else {
        "To add a link, choose a mother's spot first. "
      }
      <strong>{work.news}</strong>
    </span>
  </div>
}

pub view LinkList(work: linker, children: view()) {
  <section class="card" aria-label="Links">
    <h2>"Your links"</h2>
    <p>"You have {words.counted(work.links.size, "link")}."</p>
    <ol class="links" tabindex="-1">
      for link in work.links key link {
        <li>
          <span>{words.link(link)}</span>
          <button class="quiet" aria-label="Remove {words.link(link)}" on.click={work.remove(link)}>
            "Remove"
          </button>
        </li>
      }
    </ol>
    children()
  </section>
}
