import ./helpers { heavy, light }

test "a leftover raises the sulfur of the next load" {
  mix = Fuel.of(heavy, 500).mixed_with(Fuel.of(light, 99_500))
  expect mix.kg == 100_000 and mix.batch_id == light.id

  // It's 1,045.5 ppm.
  expect mix.sulfur_ppm() == 1_046 and mix.meets(1_046) and not mix.meets(1_045)
}

test "a leftover is diluted only by a batch that's under the limit" {
  leftover = Fuel.of(heavy, 500)
  expect leftover.dilution_kg(light, 1_000) == 145_000
  expect leftover.dilution_kg(light, 900) is none
  expect Fuel {}.dilution_kg(light, 900) == 0
}

test "a trace clashes even when no fuel is left" {
  marks = [Mark { batch_id: heavy.id, other_id: light.id }]
  drained = Fuel.of(heavy, 500).portion(0)
  expect not drained.has_clash(marks)
  expect drained.mixed_with(Fuel.of(light, 1)).has_clash(marks)
}

test "the largest amounts don't overflow" {
  mix = Fuel.of(Batch { id: 1, sulfur_ppm: max_ppm }, max_kg - 1).mixed_with(Fuel.of(light, 1))
  expect mix.portion(max_kg - 1).sulfur_ppm() == max_ppm
}

test "a leftover stays foreign, however many steps the load takes" {
  mix = Fuel.of(heavy, 6_000).mixed_with(Fuel.of(light, 1)).mixed_with(Fuel.of(light, 2_999))
  expect mix.foreign_kg == 6_000 and mix.kg_of(light.id) == 3_000
  expect mix.portion(900).foreign_kg == 600
}
