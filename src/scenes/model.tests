// What's really aboard a barge, for a test to hold the server's books against. It follows every
// batch's share of every compartment, and calls nothing of the server's.

pub const capacity_kg = 100_000
pub const unpumpable_kg = 500
pub const balance_limit_kg = 20_000
pub const sides: List<Text> = ["port", "starboard", "center", "center"]

// There are three batches, which go by their ids less 1.
pub data Tank { kg: Int = 0, parts_kg: [F64; 3] = [0.0; 3], traces: [Bool; 3] = [false; 3] }

pub fn Tank.of(batch: Int, kg: Int) -> Tank {
  var tank = Tank { kg }
  tank.parts_kg[batch] = F64(kg)
  tank.traces[batch] = true
  tank
}

pub fn Tank.add(edit self, more: Tank) {
  @kg += more.kg
  for batch in 0..3 {
    @parts_kg[batch] += more.parts_kg[batch]
    @traces[batch] = @traces[batch] or more.traces[batch]
  }
}

pub fn Tank.draw(edit self, kg: Int) -> Tank {
  share = if kg == 0 { 0.0 } else { F64(kg) / F64(@kg) }
  var drawn = Tank { kg, traces: @traces }
  for batch in 0..3 {
    drawn.parts_kg[batch] = @parts_kg[batch] * share
    @parts_kg[batch] -= drawn.parts_kg[batch]
  }

  @kg -= kg
  drawn
}

// There's `kg` of the same mix.
pub fn Tank.scale_to(edit self, kg: Int) {
  for edit part_kg in @parts_kg { part_kg *= F64(kg) / F64(@kg) }
  @kg = kg
}

// The books round to a kilogram at each step, and this allows for that.
pub fn Tank.is_mostly(self, batch: Int) -> Bool {
  2.0 * @parts_kg[batch] + 10.0 >= F64(@kg - unpumpable_kg)
}

pub data Model {
  tanks: List<Tank> = List.filled(sides.size, Tank {}),
  sulfur_ppm: [Int; 3] = [900, 4_000, 30_000],
  marks: List<(Int, Int)> = [],
}

// It's a hair low, so that a float's error can't put it over a limit that it only meets.
pub fn Model.ppm_of(self, tank: Tank) -> F64 {
  if tank.kg == 0 { return 0.0 }
  var sulfur_mg = 0.0
  for batch, part_kg in tank.parts_kg { sulfur_mg += part_kg * F64(@sulfur_ppm[batch]) }
  sulfur_mg / F64(tank.kg) - 0.000001
}

pub fn Model.has_clash(self, tank: Tank) -> Bool {
  @marks.any(((batch, other)) => tank.traces[batch] and tank.traces[other])
}

pub fn Model.imbalance_kg(self) -> Int { @tanks[1].kg - @tanks[0].kg }

// Moves the fuel and returns true, if the rules allow that.
pub fn Model.transfer(edit self, from: Int, to: Int, kg: Int) -> Bool {
  if @tanks[from].kg - kg < unpumpable_kg or @tanks[to].kg + kg > capacity_kg { return false }
  var after = copy self
  moved = after.tanks[from].draw(kg)
  after.tanks[to].add(moved)

  (was, now) = (@imbalance_kg(), after.imbalance_kg())
  is_nearer = was.sign() == now.sign() and now.abs() <= was.abs()
  if @has_clash(after.tanks[to]) or not (now.abs() <= balance_limit_kg or is_nearer) {
    return false
  }

  self = after
  true
}
