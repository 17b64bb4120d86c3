import ./helpers { blend, heavy, heavy_and_blend, holding, light, tank }

fn pair(first: Compartment, second: Compartment) -> Barge {
  Barge { balance_limit_kg: 10_000, compartments: [first, second] }
}

test "a transfer carries sulfur and traces with it" {
  before = pair(holding(:center, heavy, 5_000), holding(:center, light, 9_000))
  mix = before.after_transfer(0, 1, 1_000, heavy_and_blend).compartments[1].fuel
  expect mix.kg == 10_000 and mix.sulfur_ppm() == 3_810
  expect mix.traces.has(heavy.id) and mix.batch_id == light.id
}

test "a transfer onto a leftover is delivered as the batch that was moved" {
  before = pair(holding(:center, light, 5_000), holding(:center, heavy, 500))
  expect before.after_transfer(0, 1, 100, []).compartments[1].fuel.batch_id == light.id
}

test "a transfer stops at the pump's reach and at the brim" {
  before = pair(holding(:center, light, 5_000), holding(:center, light, 96_000))
  expect before.after_transfer(0, 1, 4_000, []).compartments[1].room_kg() == 0
  expect before.after_transfer(0, 1, 4_001, []) fails :over_capacity
  expect before.after_transfer(1, 0, 95_000, []).compartments[0].room_kg() == 0

  roomy = pair(holding(:center, light, 5_000), tank(:center))
  expect roomy.after_transfer(0, 1, 4_500, []).compartments[0].pumpable_kg() == 0
  expect roomy.after_transfer(0, 1, 4_501, []) fails :below_reach
}

test "incompatible batches don't meet, and a compartment where they have is closed" {
  apart = pair(holding(:center, heavy, 5_000), holding(:center, blend, 0))
  expect apart.after_transfer(0, 1, 1, heavy_and_blend) fails :incompatible

  mixed = pair(apart.after_transfer(0, 1, 2_000, []).compartments[1], holding(:center, light, 900))
  expect mixed.after_transfer(0, 1, 1, heavy_and_blend) fails :quarantined
  expect mixed.after_transfer(1, 0, 1, heavy_and_blend) fails :quarantined
}

test "a transfer keeps the balance, or improves it" {
  level = pair(holding(:port, light, 20_000), holding(:starboard, light, 20_000))
  expect level.after_transfer(0, 1, 5_000, []).imbalance_kg() == 10_000
  expect level.after_transfer(0, 1, 5_001, []) fails :out_of_balance
  expect level.after_transfer(1, 0, 5_001, []) fails :out_of_balance

  listing = pair(holding(:port, light, 40_000), holding(:starboard, light, 1_000))
  expect listing.after_transfer(0, 1, 1_000, []).imbalance_kg() == -37_000
  expect listing.after_transfer(1, 0, 1, []) fails :out_of_balance
  expect listing.after_transfer(0, 1, 30_000, []) fails :out_of_balance
}

test "a load can still turn out short after a transfer onto it" {
  loaded = tank(:center, Fuel.load_of(light, 9_000))
  before = pair(holding(:center, each(heavy, light), 5_000), loaded)
  expect before.after_transfer(0, 1, 1_000, []).compartments[1].fuel.loaded_kg == 9_000
}

test "small transfers of another batch add up as foreign fuel" {
  before = pair(holding(:center, heavy, 50_000), holding(:center, light, 9_000))
  mix = before.after_transfer(0, 1, 8_000, []).after_transfer(0, 1, 16_000, []).compartments[1].fuel
  expect mix.batch_id == light.id and mix.foreign_kg == 24_000
}
