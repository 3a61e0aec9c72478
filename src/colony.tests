import ../share/dye { fresh_dye }
import ../share/stage { Point, whole_dish }

fn grown_in_the_dark(seed: u64) -> Colony {
  var colony = Colony(seed)
  colony.grow_until(last_minute)
  colony
}

test "a cell that divides leaves two daughters, born at that minute" (seed: u64) {
  cells = grown_in_the_dark(seed).cells
  expect cells.count(each_cell => each_cell.mother is none) == 6
  for id, mother in cells {
    births = cells.filter(child => child.mother == id).map(child => child.born_at)
    match mother.divided_at {
      some(minute) => expect births == [minute, minute]
      none => expect births.is_empty()
    }
  }
}

test "in the dark, a cell divides 16 to 24 hours after its birth" (seed: u64) {
  for child in grown_in_the_dark(seed).cells[founder_count..] {
    match child.divided_at {
      some(minute) => expect 16 * 60 <= minute - child.born_at <= 24 * 60
      none => expect last_minute - child.born_at < 24 * 60
    }
  }
}

test "cells wander, by at most two micrometers a minute each way" {
  var colony = Colony(1)
  for minute in 1..=60 {
    before = copy colony.cells
    colony.grow_until(minute)
    for id, was in before {
      now = colony.cells[id].position
      expect (now.x - was.position.x).abs() <= 2 and (now.y - was.position.y).abs() <= 2
    }
  }

  for id, first in Colony(1).cells { expect colony.cells[id].position != first.position }
}

test "in the dark a cell wanders about 15 micrometers in an hour, and goes its own way" {
  var moves = List<(Int, Int)>()
  for seed in 0..50 {
    start = Colony(u64(seed))
    later = start.grown_until(60)
    for id, was in start.cells {
      now = later.cells[id].position
      moves.push((now.x - was.position.x, now.y - was.position.y))
    }
  }

  expect 12
    <= moves.sum(((right, down)) => (right * right + down * down).isqrt()) / moves.size
    <= 16
  expect Set.of(moves).size >= 250  // of 300
}

test "daughters start on opposite sides of their mother, within 8 micrometers each way" (
  seed: u64,
) {
  var mother = Colony(seed).cells[0]
  (first, second) = mother.divide(0, 60)
  (right, down) = (first.position.x - mother.position.x, first.position.y - mother.position.y)
  expect right.abs() <= 8 and down.abs() <= 8
  expect second.position == mother.position.moved(-right, -down)
}

test "no two cells share their luck" {
  cells = grown_in_the_dark(1).cells
  expect Set.of(cells.map(each_cell => each_cell.seed)).size == cells.size
}

test "a pause on the way changes nothing" (seed: u64, pause: Minute) {
  var colony = Colony(seed)
  colony.grow_until(pause)
  colony.grow_until(last_minute)
  expect colony == grown_in_the_dark(seed)
}

fn pinpoint(point: Point) -> Area { Area { x: point.x, y: point.y, width: 1, height: 1 } }

test "an area lights a cell on its left or top edge, but not on its right or bottom one" {
  (left, up, dose) = each((0, 0, 40), (9, 9, 40), (10, 0, 0), (0, 10, 0), (-1, 0, 0), (0, -1, 0))
  var colony = Colony(1)
  at = colony.cells[0].position
  colony.light(Area { x: at.x - left, y: at.y - up, width: 10, height: 10 }, 40)
  expect colony.cells[0].dose == dose
}

test "light misses a cell that has left the area, and one that has yet to arrive" {
  var left = Colony(1), arriving = Colony(1)
  left.grow_until(120)
  unlit = copy left

  left.light(pinpoint(Colony(1).cells[0].position), 100)
  arriving.light(pinpoint(unlit.cells[0].position), 100)
  arriving.grow_until(120)
  expect left == unlit and arriving == unlit
}

// A founder and its descendants, without the ids that other families' births would shift.
fn Colony.family(self, founder: Size) -> List<Cell> {
  var ids: List<Size> = [founder]
  for id, child in @cells {
    if child.mother is some(mother) and ids.has(mother) { ids.push(id) }
  }

  ids.map(id => Cell { ..@cells[id], mother: none })
}

test "a family that light missed lives just as it would have in the dark" (seed: u64) {
  left_half = Area { x: 0, y: 0, width: 500, height: 1_000 }
  var colony = Colony(seed)
  for _ in 0..10 { colony.light(left_half, 100) }
  colony.grow_until(last_minute)
  dark = grown_in_the_dark(seed)
  for id, first in Colony(seed).cells {
    expect (colony.family(id) == dark.family(id)) == (first.position.x >= 500)
  }
}

test "light on her sisters and cousins, at any time, leaves a cell as she'd be in the dark" (
  seed: u64,
) {
  var colony = Colony(seed), rng = random.new(seed)
  for minute in 400..last_minute by 400 {
    colony.grow_until(minute)
    target = rng.choice(colony.cells.filter(it => it.is_present())) else panic("cells never die")
    colony.light(pinpoint(target.position), 100)
  }

  colony.grow_until(last_minute)
  dark = grown_in_the_dark(seed).cells.map(it => Cell { ..it, mother: none })
  unlit = colony.cells.filter(it => it.dye == fresh_dye)
  expect 0 < unlit.size < colony.cells.size
  expect unlit.all(it => dark.has(Cell { ..it, mother: none }))
}

test "after five pictures at full brightness, a cell grows at four fifths of its pace" (seed: u64) {
  var colony = Colony(seed)
  growth_left = colony.cells[0].cycle - colony.cells[0].growth
  for _ in 0..5 { colony.light(whole_dish, 100) }
  colony.grow_until(last_minute)
  expect colony.cells[0].divided_at == growth_left.ceil_div(800)
  expect grown_in_the_dark(seed).cells[0].divided_at == growth_left.ceil_div(1_000)
}

test "a lit cell wanders less" {
  var lit = Colony(1).cells[0], moves = 0
  for _ in 0..5 { lit.expose(100) }
  for minute in 1..=1_000 {
    before = lit.position
    lit.live(minute)
    if lit.position != before { moves += 1 }
  }

  expect 720 <= moves <= 820  // In the dark it would move in about 960 of them.
}

test "daughters inherit faded dye, but not the dose" {
  var colony = Colony(1)
  colony.light(whole_dish, 100)
  colony.grow_until(last_minute)
  for child in colony.cells[founder_count..] {
    expect child.dye == fresh_dye * 4 / 5 and child.dose == 0
  }
}

test "a colony can't get back any of its light or its past" {
  var earlier = Colony(1).grown_until(1_000)
  earlier.light(whole_dish, 50)
  later = earlier.grown_until(2_000)
  expect later.can_follow(earlier) and not earlier.can_follow(later)

  // These had divided, were alive, and had yet to be born.
  gone = earlier.cells.find_where(was => not was.is_present()) else panic("none has divided")
  (alive, new) = (earlier.cells.size - 1, later.cells.size - 1)
  (was, cells) = (earlier.cells[alive], later.cells)
  (id, forged) = each(
    (gone, Cell { ..cells[gone], divided_at: none }),
    (gone, Cell { ..cells[gone], dose: 1 }),
    (alive, Cell { ..cells[alive], dye: was.dye + 1 }),
    (alive, Cell { ..cells[alive], dose: was.dose - 1 }),
    (alive, Cell { ..cells[alive], growth: was.growth - 1 }),
    (alive, Cell { ..cells[alive], seed: 0 }),
    (alive, Cell { ..cells[alive], cycle: was.cycle + 1 }),
    (alive, Cell { ..cells[alive], born_at: 0 }),
    (alive, Cell { ..cells[alive], mother: none }),
    (new, Cell { ..cells[new], dye: fresh_dye }),
    (new, Cell { ..cells[new], mother: none }),
    (new, Cell { ..cells[new], mother: alive }),
    (new, Cell { ..cells[new], mother: gone, born_at: cells[gone].divided_at else 0 }),
  )

  var forged_cells = copy cells
  forged_cells[id] = forged
  expect not Colony { ..later, cells: forged_cells }.can_follow(earlier)
}

test "a colony can't lose a cell, or turn its clock back" {
  colony = Colony(1).grown_until(60)
  expect not Colony { ..colony, cells: colony.cells[..5] }.can_follow(colony)
  expect not Colony { ..colony, minute: 59 }.can_follow(colony)
}
