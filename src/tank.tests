fn Tank.is_at(self, expected: Amount) -> Bool {
  [Round.floor, Round.ceiling].all(way => @concentration().rounded(way).to_int() == expected.units)
}

test "evaporation concentrates the nitrate, and a top-off dilutes it again" {
  var tank = Tank(100, 20)
  tank.evaporate(20)
  expect tank.is_at(25)
  tank.top_off(100)
  expect tank.is_at(20)
}

test "nitrate that's made is spread through the water that's left" {
  var tank = Tank(100, 20)
  tank.evaporate(50)
  tank.produce(100)
  expect tank.is_at(42)
}

test "a change mixes the old water with the new" {
  (liters, expected) = each((0, 20), (25, 16), (100, 4))
  var tank = Tank(100, 20)
  tank.change_water(liters, 4)
  expect tank.is_at(Amount(expected))
}

test "changing to water that's the same changes nothing" (water: Volume, level: Amount) {
  var tank = Tank(water, level)
  tank.change_water(water.units / million / 3, level)
  expect tank.is_at(level)
}
