import ./fuel { PositiveKg }
import ./helpers { blend, heavy, light, measure }

// It's at 3,810 ppm, and goes by the light batch. It has been drawn from since it was mixed.
fn mix() -> Fuel {
  Fuel.of(heavy, 2_000).mixed_with(Fuel.of(light, 18_000)).portion(10_000)
}

test "more or less of the same mix keeps its sulfur content" {
  expect measure(mix(), each(1, 9_999, 10_000, 10_001)).sulfur_ppm() == 3_810
}

test "fuel that the books don't explain is taken at its worst" {
  expect measure(mix(), 400, blend.id).sulfur_ppm() == blend.sulfur_ppm
  expect measure(measure(mix(), 0), 400).sulfur_ppm() == heavy.sulfur_ppm

  mostly_heavy = Fuel.of(light, 500).mixed_with(Fuel.of(heavy, 500))
  expect measure(mostly_heavy, 50_000).sulfur_ppm() == heavy.sulfur_ppm
}

test "a sample settles the sulfur content, and leaves the traces" {
  sampled = measure(mix(), 400, sulfur_ppm: 1_200)
  expect sampled.sulfur_ppm() == 1_200 and sampled.traces == mix().traces
}

test "foreign fuel stays on the books until the crew names another batch" {
  named: BatchId? = each(none, some(light.id))
  expect measure(mix(), 5_000, named).foreign_kg == 500
  expect measure(mix(), 20_000, named).foreign_kg == if named is none { 2_000 } else { 1_000 }
  expect measure(mix(), 10_000, heavy.id).foreign_kg == 0
}

test "a name sets the mix that later readings find more of" {
  expect measure(measure(mix(), each(5_000, 1, 0), light.id), 20_000).foreign_kg == 2_000
  expect measure(measure(mix(), 20_000, light.id), 40_000).foreign_kg == 2_000
  expect measure(measure(mix(), each(5_000, 0), heavy.id), 20_000).foreign_kg == 0
}

test "a load that's measured as nothing leaves its leftover as the last mix" {
  booked = Fuel.of(heavy, 5).mixed_with(Fuel.load_of(light, 1))
  expect measure(measure(booked, 0), 5).foreign_kg == 5
}

test "a short load can be measured more than once, until fuel is drawn" {
  booked = Fuel.of(heavy, 1_000).mixed_with(Fuel.load_of(light, 19_000))
  short = measure(measure(booked, each(20_000, 15_000, 10_000)), 10_000)
  expect short.sulfur_mg == mix().sulfur_mg and short.foreign_kg == 1_000
  expect measure(booked, 400).sulfur_ppm() == heavy.sulfur_ppm
  expect measure(booked.portion(19_000), 10_000).sulfur_ppm() == booked.sulfur_ppm()
}

type Readings = List<(Kg, Ppm?)> where it.size <= 12

test "any run of readings that name no batch leaves the same mix, to a kilogram" (
  amounts: (Kg, PositiveKg),
  readings: Readings,
) {
  (foreign_kg, total_kg) = (min(amounts.0, amounts.1), max(amounts.0, amounts.1))
  var books = Fuel.of(heavy, foreign_kg).mixed_with(Fuel.of(light, total_kg - foreign_kg))
  for (kg, sulfur_ppm) in readings {
    books = measure(books, kg, sulfur_ppm: sulfur_ppm)
    expect (books.foreign_kg * total_kg - foreign_kg * kg).abs() < total_kg
  }
}

test "rounding doesn't add up over many readings" {
  var books = Fuel.of(heavy, 4_900).mixed_with(Fuel.of(light, 2_000))
  for kg in reverse 0..6_900 { books = measure(books, kg) }
  for kg in 0..=6_900 { books = measure(books, kg) }
  expect books.foreign_kg == 4_900
}
