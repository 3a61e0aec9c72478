import /share/stage { whole_dish }
import /share/wire { WantedShot }

const three_shots = Series { first_minute: 0, count: 3, gap: 180, brightness: 16, area: whole_dish }

test "an order counts as remembered only when the server's clock shows that it's under a day old" {
  start = Moment.epoch() + 100h
  order = Order { key: "k", series: three_shots, pictures_before: 0, made_after: start }
  expect order.is_remembered_at(start) and order.is_remembered_at(start + 22h)
  expect not order.is_remembered_at(each<Moment?>(start + 23h, start + 48h, start - 1s, none))
  expect not Order { ..order, made_after: none }.is_remembered_at(start)
}

test "only a retry that the server may have forgotten is too late to find out about" {
  start = Moment.epoch() + 100h
  order = Order { key: "k", series: three_shots, pictures_before: 0, made_after: start }
  too_late = refusals.too_late_to_find_out(three_shots)
  (attempt, code, age, expected) = each<(Attempt, Str, Duration, Fate)>(
    (:retry, "dish_changed", 48h, :refused(too_late)),
    (:retry, "dish_changed", 1h, :refused("No.")),
    (:first, "dish_changed", 48h, :refused("No.")),
    (:retry, "in_the_past", 48h, :refused("No.")),
    (:retry, "key_reused", 1h, :done),
  )

  error = CallError { kind: :invalid, message: "No.", code }
  expect order.fate_after(attempt, error, () => start + age) == expected
}

data Sent is Json { shots: List<WantedShot> }

test "an order that the page stored before it had intensities has the same shots" {
  area = `{"x":0,"y":0,"width":1000,"height":1000}`
  series = "\{\"first_minute\":5,\"count\":1,\"gap\":0,\"brightness\":30,\"area\":{area}}"
  order = json.decode<Order>("\{\"key\":\"k\",\"series\":{series},\"pictures_before\":0}")
  expect json.encode(Sent { shots: order.series.shots() })
    == "\{\"shots\":[\{\"minute\":5,\"area\":{area},\"brightness\":30}]}"
}
