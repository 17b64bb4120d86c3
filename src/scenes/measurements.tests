// Crews measure and clean compartments, and their readings may be wrong.
import keys { KeyChecks }
import server/scenarios
import server/test_db
import ../main { server_keys, with_server }
import ./calls {
  add_barge, add_batch, add_order, admin, ask_plan, finish, hire, measure, set_sulfur, small,
  transfer, wide,
}
import ./checks { is_refused }

with scenarios
with Keys, KeyChecks = server_keys()

test "crews measure and clean, and the logbook says who did" {
  with_server(() => {
    (crew, petrel) = (hire("crew"), add_barge(small(["port", "starboard"])))
    heavy = add_batch(:heavy)
    expect is_refused(measure(petrel, 1, 700), "needs_batch")
    unnamed = crew.post("{petrel}/compartments/1/measurements", `{"kg":700,"batch_id":null}`)
    expect is_refused(unnamed, "needs_batch")
    expect is_refused(measure(petrel, 1, 100_001, heavy), "over_capacity")
    expect measure(petrel, 3, 700, heavy).status() == 404
    expect measure(petrel, 1, 700, 99).status() == 404

    measured = measure(petrel, 1, 30_000, heavy)
    expect measured.int_at("compartments.0.pumpable_kg") == 29_500
    expect measured.int_at("compartments.0.sulfur_ppm") == 30_000
    expect measured.int_at("imbalance_kg") == -30_000 and measured.json_at("is_balanced") == "false"
    expect measure(petrel, 1, 0).json_at("compartments.0.traces") == "[{heavy}]"

    expect hire("terminal").post("{petrel}/compartments/1/cleanings", "").status() == 403
    cleaned = crew.post("{petrel}/compartments/1/cleanings", "")
    expect cleaned.json_at("compartments.0.traces") == "[]"

    logbook = crew.get("{petrel}/logbook")
    expect logbook.int_at("items.size") == 3 and logbook.int_at("items.2.kg") == 30_000
    expect logbook.text_at("items.0.event") == "cleaned"
      and logbook.int_at("items.0.account_id") == 2
  })
}

test "a sample still counts after its compartment is measured as empty by mistake" {
  with_server(() => {
    (petrel, light) = (add_barge(small(["center"])), add_batch(:light))
    expect measure(petrel, 1, 50_000, light, sulfur_ppm: 20_000).status() == 200
    expect measure(petrel, 1, 0).int_at("compartments.0.sulfur_ppm") == 0

    expect measure(petrel, 1, 50_000).int_at("compartments.0.sulfur_ppm") == 20_000
    expect is_refused(ask_plan(petrel, [add_order(light, 20_000, 1_000)]), "no_compartment")

    // A batch's new sulfur reaches it while it's empty, and only a cleaning forgets it.
    _ = measure(petrel, 1, 0)
    expect set_sulfur(light, 1_000) == 200
    expect measure(petrel, 1, 50_000).int_at("compartments.0.sulfur_ppm") == 20_100
    _ = admin().post("{petrel}/compartments/1/cleanings", "")
    expect measure(petrel, 1, 50_000, light).int_at("compartments.0.sulfur_ppm") == 1_000
  })
}

// ## Mistaken readings

data Mixed { petrel: Text, light: Int, order: Int }

// Compartment 1 goes by the light batch, though 49 t of its 69 t is another. A ship wants 60 t.
fn set_up_mixed_cargo(unpumpable_kg: Int = 2_000) -> Mixed {
  petrel = add_barge(wide(2, unpumpable_kg))
  (light, blend) = (add_batch(:light), add_batch(:blend))
  _ = (measure(petrel, 1, 20_000, light), measure(petrel, 2, 51_000, blend))
  for kg in [17_000, 32_000] { expect transfer(admin(), petrel, 2, 1, kg).status() == 200 }
  expect admin().get(petrel).int_at("compartments.0.batch_id") == light
  Mixed { petrel, light, order: add_order(light, 60_000, 5_000) }
}

test "a dropped digit doesn't pass one batch off as another" {
  with_server(() => {
    Mixed { petrel, order, .. } = set_up_mixed_cargo()
    expect is_refused(ask_plan(petrel, [order], may_load: false), "no_compartment")
    for kg in [each(6_900, 1, 0), 69_000] { expect measure(petrel, 1, kg).status() == 200 }
    expect is_refused(ask_plan(petrel, [order], may_load: false), "no_compartment")
  })
}

test "fuel that the books don't explain is more of the mix, unless the crew names its batch" {
  with_server(() => {
    Mixed { petrel, light, order } = set_up_mixed_cargo()
    if each(true, false) {
      expect measure(petrel, 1, 169_000).status() == 200
      expect is_refused(ask_plan(petrel, [order], may_load: false), "no_compartment")
    } else {
      expect measure(petrel, 1, 169_000, light).status() == 200
      expect ask_plan(petrel, [order], may_load: false).status() == 201
    }
  })
}

test "fuel that's found in a compartment that was pumped dry is the last mix that it had" {
  with_server(() => {
    Mixed { petrel, order, .. } = set_up_mixed_cargo(unpumpable_kg: 0)
    expect transfer(admin(), petrel, 1, 2, each(69_000, 68_999)).status() == 200
    expect admin().post("{petrel}/compartments/2/cleanings", "").status() == 200
    expect measure(petrel, 1, 69_000).status() == 200
    expect is_refused(ask_plan(petrel, [order], may_load: false), "no_compartment")
  })
}

test "a surplus after a load is more of the mix, and its sulfur is still counted as the load's" {
  with_server(() => {
    petrel = add_barge(wide(1, unpumpable_kg: 0))
    (blend, light) = (add_batch(:blend), add_batch(:light))
    _ = measure(petrel, 1, 40_000, blend)
    id = ask_plan(petrel, [add_order(light, 40_000, 5_000)]).int_at("id")
    expect finish(id, 1).int_at("steps.0.sulfur_ppm") == 2_450

    expect measure(petrel, 1, 180_000).int_at("compartments.0.sulfur_ppm") == 2_450
    expect test_db.rows("select foreign_kg from compartment") == [[some("90000")]]
    expect measure(petrel, 1, 80_000).int_at("compartments.0.sulfur_ppm") == 4_388
    expect test_db.rows("select foreign_kg from compartment") == [[some("80000")]]
  })
}
