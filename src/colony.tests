fn grown_in_the_dark(seed: u64) -> Colony {
  var colony = Colony(seed)
  colony.grow_until(last_minute)
  colony
}

test "a cell that divides leaves two daughters, born at that minute" (seed: u64) {
  cells = grown_in_the_dark(seed).cells
  expect cells.count(each_cell => each_cell.mother is none) == 6
  for id, mother in cells {
    births = cells.filter(child => child.mother == id).map(child => child.born_at)
    match mother.divided_at {
      some(minute) => expect births == [minute, minute]
      none => expect births.is_empty()
    }
  }
}

test "in the dark, a cell divides 16 to 24 hours after its birth" (seed: u64) {
  for child in grown_in_the_dark(seed).cells[founder_count..] {
    match child.divided_at {
      some(minute) => expect 16 * 60 <= minute - child.born_at <= 24 * 60
      none => expect last_minute - child.born_at < 24 * 60
    }
  }
}

test "cells wander, by at most two micrometers a minute each way" {
  var colony = Colony(1)
  for minute in 1..=60 {
    before = copy colony.cells
    colony.grow_until(minute)
    for id, was in before {
      now = colony.cells[id].position
      expect (now.x - was.position.x).abs() <= 2 and (now.y - was.position.y).abs() <= 2
    }
  }

  for id, first in Colony(1).cells { expect colony.cells[id].position != first.position }
}

test "a pause on the way changes nothing" (seed: u64, pause: Minute) {
  var colony = Colony(seed)
  colony.grow_until(pause)
  colony.grow_until(last_minute)
  expect colony == grown_in_the_dark(seed)
}
