// Shots by intensity, and the brightness that the server chooses for them.
import json
import tasks
import server/scenarios { kill, Reply, start }
import ./route_steps {
  log_in, result_of, shot, shot_by_intensity, shot_with, sign_up, start_dish, submit, take_pictures,
  with_server,
}
import ../share/wire { Comparison }

with scenarios

fn brightnesses(reply: Reply) -> List<Int> {
  List.filled_by(reply.int_at("pictures.size"), at => reply.int_at("pictures.{at}.shot.brightness"))
}

test "shots by intensity brighten as the dye fades, and are shown by their brightness" {
  expected = [
    16, 17, 18, 18, 19, 20, 20, 21, 22, 23, 24, 25, 27, 28, 30, 32, 34, 36, 39, 42, 46, 51, 57, 64,
    73,
  ]

  with_server(() => {
    ann = sign_up("ann")
    dish = start_dish(ann)
    taken = take_pictures(ann, dish, List.filled_by(25, at => shot_by_intensity(180 * at, 80)))
    expect taken.status() == 201 and brightnesses(taken) == expected
    expect ann.get("{dish}/pictures").body == taken.body

    expect submit(ann, dish, []).status() == 201
    result = log_in("ida").get(result_of(dish))
    for at, brightness in expected {
      expect taken.json_at("pictures.{at}.shot") == shot(180 * at, brightness)
      expect result.json_at("shots.{at}") == shot(180 * at, brightness)
    }

    undivided = json.decode<Comparison>(result.body).cells.filter(it => it.divided_at is none)
    expect undivided.size >= 6 and undivided.all(it => it.dye_percent == 18)
  })
}

test "an intensity makes up for earlier shots, in one schedule or across a restart" {
  steady = shot_by_intensity(0, 80)
  shots = [shot(0, 100), steady, steady, shot(0, 5), steady]
  with_server(() => {
    ann = sign_up("ann")
    expect brightnesses(take_pictures(ann, start_dish(ann), shots)) == [100, 20, 21, 5, 22]

    dish = start_dish(ann)
    for at, one in shots {
      expect take_pictures(ann, dish, [one]).status() == 201
      if at == 1 {
        kill()
        start([])
      }
    }

    expect brightnesses(ann.get("{dish}/pictures")) == [100, 20, 21, 5, 22]
  })
}

test "an intensity takes the lowest brightness that's enough, or else 100" {
  with_server(() => {
    ann = sign_up("ann")
    cases: List<(Int, List<Int>)> = [(50, [10]), (51, [11]), (400, [80, 96, 100]), (500, [100])]
    for (intensity, expected) in cases {
      shots = List.filled(expected.size, shot_by_intensity(0, intensity))
      expect brightnesses(take_pictures(ann, start_dish(ann), shots)) == expected
    }

    dish = start_dish(ann)
    expect take_pictures(ann, dish, List.filled(100, shot(0, 100))).status() == 201
    expect brightnesses(take_pictures(ann, dish, [shot_by_intensity(0, 50)])) == [100]
  })
}

test "a shot needs either a brightness or an intensity that's in range" {
  with_server(() => {
    ann = sign_up("ann")
    dish = start_dish(ann)
    for light in [
      `,"intensity":49`,
      `,"intensity":501`,
      `,"intensity":80.5`,
      `,"intensity":80,"brightness":16`,
      `,"intensity":null,"brightness":null`,
      "",
    ] {
      refused = take_pictures(ann, dish, [shot_by_intensity(0, 80), shot_with(0, light)])
      expect refused.status() == 400 and refused.text_at("error") == "bad_request"
      expect ann.get(dish).int_at("pictures") == 0
    }
  })
}

test "a brightness, an intensity or a `pictures_before` that's null counts as left out" {
  shots = [
    shot_with(60, `,"intensity":80,"brightness":null`),
    shot_with(60, `,"brightness":30,"intensity":null`),
  ]

  with_server(() => {
    ann = sign_up("ann")
    body = "\{\"pictures_before\":null,\"shots\":[{shots.join(",")}]}"
    taken = ann.post("{start_dish(ann)}/pictures", body)
    expect taken.status() == 201 and brightnesses(taken) == [16, 30]
  })
}

test "shots by intensity that are sent together each make up for those before" {
  with_server(() => {
    ann = sign_up("ann")
    dish = start_dish(ann)
    _ = simulate(only: [], () => {
      tasks.map_index(3, _ => take_pictures(ann, dish, [shot_by_intensity(0, 400)]))
    })

    expect brightnesses(ann.get("{dish}/pictures")) == [80, 96, 100]
  })
}
