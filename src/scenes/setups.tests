// Where the scenes of more than one file start from. Each is for an empty database.
import server/scenarios { Reply }
import ./calls {
  add_barge, add_batch, add_order, ask_plan, finish, measure, paired, report, small, wide,
}
import ./checks { steps_of }

pub data Harbor { petrel: Text, heavy: Int, light: Int, order: Int }

// The barge has 500 kg of heavy fuel left on each side, and a ship wants 60 t of light fuel.
pub fn set_up_harbor() -> Harbor {
  petrel = add_barge(small(["port", "starboard"]))
  (heavy, light) = (add_batch(:heavy), add_batch(:light))
  for number in [1, 2] { _ = measure(petrel, number, 500, heavy) }
  Harbor { petrel, heavy, light, order: add_order(light, 60_000, 1_500) }
}

// One compartment has 2 t of heavy fuel, and a ship wants 298 t of light, give or take 300 kg.
pub fn set_up_one_tank() -> Harbor {
  petrel = add_barge(wide(1))
  (light, heavy) = (add_batch(:light), add_batch(:heavy))
  _ = measure(petrel, 1, 2_000, heavy)
  Harbor { petrel, heavy, light, order: add_order(light, 298_000, 1_500, 300) }
}

// The same, once plan 1 has loaded those 298 t. They're still to be delivered.
pub fn load_one_tank() -> Harbor {
  harbor = set_up_one_tank()
  _ = ask_plan(harbor.petrel, [harbor.order])
  expect finish(1, 1).int_at("steps.0.sulfur_ppm") == 1_094
  harbor
}

// Plan 1 loads 299 t of light fuel on 2 t of heavy, and delivers 298 t for order 1.
pub fn plan_the_trip() {
  petrel = set_up_one_tank().petrel
  expect steps_of(ask_plan(petrel, [1], margin_kg: 1_000)) == [(1, 299_000), (2, 298_000)]
}

// The same, once its load has been reported as 298,600 kg and its delivery as 29,770.
pub fn mistype_the_delivery() {
  plan_the_trip()
  _ = (report(1, 1, 298_600), report(1, 2, 29_770))
}

// A plan whose step 1 has loaded 9,500 kg of light fuel, and whose step 2 delivers 9,000 kg.
pub fn load_for_one_ship() {
  (petrel, light) = (add_barge(small(["center"])), add_batch(:light))
  id = ask_plan(petrel, [add_order(light, 9_000, 1_000)]).int_at("id")
  expect finish(id, 1).status() == 200
}

// One ship wants the 30 t that's within reach on each side, and another the 10 t in the center.
pub fn plan_for_two_ships() {
  petrel = add_barge(small(["port", "starboard", "center"]))
  (light, blend) = (add_batch(:light), add_batch(:blend))
  for number in [1, 2] { _ = measure(petrel, number, 30_500, light) }
  _ = measure(petrel, 3, 10_500, blend)
  orders: List<Int> = [add_order(light, 60_000, 900, 100), add_order(blend, 10_000, 5_000)]
  expect steps_of(ask_plan(petrel, orders, may_load: false))
    == [(1, 20_000), (2, 30_000), (3, 10_000), (4, 10_000)]
}

// Plans order 1 from the fuel aboard, with a balance limit of 20 t and a margin of 1 t.
pub fn plan_from_sides(port_kg: Int, starboard_kg: Int, order_kg: Int) -> Reply {
  (petrel, blend) = (add_barge(paired(1, 20_000)), add_batch(:blend))
  _ = (measure(petrel, 1, port_kg, blend), measure(petrel, 2, starboard_kg, blend))
  ask_plan(petrel, [add_order(blend, order_kg, 5_000)], may_load: false, margin_kg: 1_000)
}
