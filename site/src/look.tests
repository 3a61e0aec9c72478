test "a brighter spot is drawn brighter, and even the faintest shows" {
  for intensity in 50..530 { expect 0.35 <= glow(intensity) < glow(intensity + 1) <= 1.0 }
}

fn spot_at(number: Int, x: Int, y: Int, size: Int = 20) -> SpotView {
  SpotView { label: Label { picture: 1, spot: number }, x, y, intensity: 60, size }
}

test "pressing a spot again and again chooses each one that it overlaps, and no other" {
  spots = [
    spot_at(1, 100, 100, 8),
    spot_at(2, 100, 100),
    spot_at(3, 119, 100),
    spot_at(4, 100, 121),
  ]
  var look = Look {}, chosen = List<Int?>()
  for at in [1, 1, 1, 1, 3, 3, 2] {
    look.press(spots[at], spots)
    chosen.push(look.chosen?.spot)
  }

  expect chosen == [2, 3, 1, 2, 4, 4, 3]
}

test "zooming in keeps the chosen spot in view, and zooming out retraces the steps" {
  spot = spot_at(1, each(0, 30, 499, 999), each(0, 731, 999))
  var look = Look {}
  for side in [500, 250, 125, 62, 62] {
    look.zoom_in(spot)
    expect look.region.width == side and look.region.height == side and look.has_in_view(spot)
  }

  for side in [125, 250, 500, 1_000, 1_000] {
    look.zoom_out()
    expect look.region.width == side and look.has_in_view(spot)
  }
}

// The drawing is 400 pixels square.
fn dragged(look: Look, from: (F64, F64), to: (F64, F64)) -> Area? {
  start = look.place_of(PointerEvent { x: from.0, y: from.1, width: 400.0, height: 400.0 })
  end = look.place_of(PointerEvent { x: to.0, y: to.1, width: 400.0, height: 400.0 })
  look.area_between(start, end)
}

test "a drag gives the area beneath it, in any direction and at any zoom" {
  expect dragged(Look {}, (80.0, 120.0), (240.0, 160.0))
    == Area { x: 200, y: 300, width: 400, height: 100 }
  expect dragged(Look {}, (240.0, 120.0), (80.0, 160.0))
    == Area { x: 200, y: 300, width: 400, height: 100 }
  expect dragged(Look {}, (360.0, 40.0), (900.0, -50.0))
    == Area { x: 900, y: 0, width: 100, height: 100 }

  zoomed = Look { region: Area { x: 500, y: 250, width: 250, height: 250 } }
  expect dragged(zoomed, (80.0, 160.0), (240.0, 999.0))
    == Area { x: 550, y: 350, width: 100, height: 150 }
}

test "an unsteady click, or a line, sets no area" {
  expect dragged(Look {}, (80.0, 120.0), each((80.0, 120.0), (84.0, 117.0), (300.0, 120.0))) is none
}
