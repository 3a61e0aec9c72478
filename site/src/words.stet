// How the page words things that several screens show.
import /share/stage { Area, whole_dish }
import /share/wire { DishView, Link }

// The end of an id is random, so it tells dishes apart.
pub fn dish_name(id: Str) -> Text { "Dish {id.last_bytes(6)}" }

pub fn score_of(dish: DishView) -> Text {
  if dish.score is some(score) { "{score.percent}%" } else { "Not submitted" }
}

// As in "no links", "1 link" or "2,000 links".
pub fn counted(count: Int, noun: Str) -> Text {
  match count {
    0 => "no {noun}s"
    1 => "1 {noun}"
    else => "{count.with_commas()} {noun}s"
  }
}

pub fn area(area: Area) -> Text {
  if area == whole_dish { return "the whole dish" }
  "{area.width} × {area.height} µm from x {area.x}, y {area.y}"
}

pub fn link(link: Link) -> Text { "{link.parent} → {link.child}" }
