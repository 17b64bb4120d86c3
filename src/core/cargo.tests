// Makes barges that have room for their orders beside another batch's cargo, in any numbering.
import random
import ./barge { Barge, Compartment, Side }
import ./fuel { Batch, Fuel }
import ./helpers { blend, expect_tidy, heavy, light }
import ./planner
import ./trip { Order, Trip }

const capacity_kg = 400_000
const unpumpable_kg = 2_000

fn pair_of(fuel: Fuel) -> List<Compartment> {
  [Side.port, :starboard].map(side => Compartment { side, capacity_kg, unpumpable_kg, fuel })
}

// Each ordered batch has a pair that's free, with at most 10 t of the blend within reach. The other
// pairs have a cargo of the blend, which may go by the light batch though that's a small part of
// it.
fn crowded_trip(seed: Int) -> Trip {
  var rng = random.new(seed), compartments = List<Compartment>(), orders = List<Order>()
  for batch in [light, heavy].first_items(rng.between(1, 2)) {
    left_kg = [0, 2_000, 3_000, 12_000][rng.below(4)]
    compartments += pair_of(if left_kg == 0 { Fuel {} } else { Fuel.of(blend, left_kg) })
    for _ in 0..rng.between(1, 3) {
      kg = rng.between(50_000, 250_000)
      orders.push(Order { id: orders.size, batch, kg, max_sulfur_ppm: batch.sulfur_ppm + 4_000 })
    }
  }

  for _ in 0..rng.between(1, 4) {
    cargo = Fuel.of(blend, if rng.chance(0.2) { 12_001 } else { rng.between(20_000, 150_000) })
    compartments += pair_of(
      if rng.chance(0.2) { cargo.mixed_with(Fuel.of(light, 500)) } else { cargo }
    )
  }

  rng.shuffle(edit compartments)
  rng.shuffle(edit orders)
  barge = Barge { balance_limit_kg: rng.between(5_000, 50_000), compartments }
  Trip { barge, marks: [], orders }
}

test "nothing is loaded onto a cargo while other compartments will serve" (
  seed: Int,
  has_margin: Bool,
) {
  set_time_limit(120s)
  (crowded, margin_kg) = (crowded_trip(seed), if has_margin { 1_000 } else { 0 })
  sequence = planner.plan(crowded, true, margin_kg)
  expect_tidy(crowded, sequence, margin_kg)
  for load in sequence.loads { expect crowded.barge.compartments[load.at].fuel.kg <= 12_000 }
}
