import ./units { watt }

test "a battery gives what the sun doesn't, and takes no more than it holds" {
  var battery = Battery()
  for _ in 0..60 { battery.run(solar: 10 * watt, load: 70 * watt) }
  expect battery.charge == 180 * watt_hour and battery.gauge() == 750_000_000

  for _ in 0..120 { battery.run(solar: 50 * watt, load: 0) }
  expect battery.charge == 240 * watt_hour
}

test "a battery that works harder wears sooner, and its floor follows it down" {
  var idle = Battery(), busy = Battery()
  expect busy.floor() == 48 * watt_hour
  for _ in 0..1000 {
    idle.age_for_a_day(0)
    busy.age_for_a_day(120 * watt_hour)
  }

  expect idle.capacity == 216 * watt_hour
  expect busy.capacity == 168 * watt_hour and busy.charge == busy.capacity
  expect busy.floor() == 168 * watt_hour / 5

  for _ in 0..10_000 { busy.age_for_a_day(120 * watt_hour) }
  expect busy.capacity == 72 * watt_hour
}
