import ./helpers { blend, heavy, heavy_and_blend, holding, light, tank }

test "a leftover with more sulfur sets the least load" {
  expect find(holding(:port, heavy, 500), light, 2_355, [])
    == Fit { least_load_kg: 9_500, most_load_kg: 99_500 }
  expect find(holding(:port, heavy, 500), light, 1_000, []) fails :too_much_sulfur
}

test "a leftover with less sulfur sets the most of a batch that's over the limit" {
  expect find(holding(:port, light, 500), blend, 3_900, []).most_load_kg == 15_000
  expect find(tank(:port), blend, 3_900, []) fails :too_much_sulfur
}

test "a load has to rise above the pump's reach, and outweigh another cargo" {
  expect find(tank(:port), light, 1_000, []).least_load_kg == 501
  expect find(holding(:port, light, 20_500), blend, 5_000, []).least_load_kg == 20_000
  expect find(holding(:port, light, 60_000), blend, 5_000, []) fails :no_room
}

test "away from the terminal, only the same batch within reach will do" {
  expect find(holding(:port, light, 501), light, 900, [], may_load: false).most_load_kg == 0
  expect find(holding(:port, light, 500), light, 900, [], may_load: false) fails :no_room
  expect find(holding(:port, light, 9_000), blend, 5_000, [], may_load: false) fails :no_room
}

test "incompatible batches rule a compartment out" {
  expect find(holding(:port, heavy, 0), blend, 5_000, heavy_and_blend) fails :incompatible
  mixed = tank(:port, Fuel.of(heavy, 5).mixed_with(Fuel.of(blend, 5)))
  expect find(mixed, light, 5_000, heavy_and_blend) fails :quarantined
}

test "a load that was cut short has to be finished" {
  begun = tank(:port, Fuel.of(blend, 20_500).mixed_with(Fuel.of(light, 5_000)))
  expect find(begun, light, 5_000, []).least_load_kg == 15_000
  expect find(begun, light, 5_000, [], may_load: false) fails :no_room
}
