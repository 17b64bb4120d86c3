// Batches, compartments and expectations for the tests in this folder.
import ./barge { Compartment, Side }
import ./fuel { Batch, BatchId, Fuel, Kg, Mark, PositiveKg, Ppm }
import ./measuring { Measurement }
import ./trip { Sequence, Trip }

pub const heavy = Batch { id: 1, sulfur_ppm: 30_000 }
pub const light = Batch { id: 2, sulfur_ppm: 900 }
pub const blend = Batch { id: 3, sulfur_ppm: 4_000 }

// A generated input chooses one of these by its position.
pub const batches: List<Batch> = [heavy, light, blend]
pub type Which = Int where 0 <= it <= 2

pub const heavy_and_blend: List<Mark> = [Mark { batch_id: heavy.id, other_id: blend.id }]

pub fn tank(side: Side, fuel: Fuel = Fuel {}, capacity_kg: PositiveKg = 100_000) -> Compartment {
  Compartment { side, capacity_kg, unpumpable_kg: 500, fuel }
}

pub fn holding(side: Side, batch: Batch, kg: Kg) -> Compartment { tank(side, Fuel.of(batch, kg)) }

// Measures as the route does. `entered` has every batch, at the sulfur that it has now.
pub fn measure(
  known: Fuel,
  kg: Kg,
  batch_id: BatchId? = none,
  sulfur_ppm: Ppm? = none,
  entered: [Batch] = batches,
) -> Fuel {
  held = entered.filter(batch => known.traces.has(batch.id) or batch.id == batch_id)
  measuring.after_measuring(known, Measurement { kg, batch_id, sulfur_ppm }, held)
    else panic("the fuel has a batch")
}

// Expects what README.md says of a new plan, and Trip.check leaves to the planner.
pub fn expect_tidy(planned: Trip, sequence: Sequence, margin_kg: Kg = 0) {
  var calls = sequence.deliveries.map(delivery => delivery.order.id)
  calls.dedup()
  expect calls == planned.orders.map(order => order.id)

  for at, compartment in planned.barge.compartments {
    loads = sequence.loads.filter(load => load.at == at)
    deliveries = sequence.deliveries.filter(delivery => delivery.at == at)
    batch_ids = loads.map(load => load.batch.id) + deliveries.map(each => each.order.batch.id)
    expect Set.of(batch_ids).size <= 1

    fill_kg = if deliveries.is_empty() {
      0
    } else {
      max(compartment.unpumpable_kg + margin_kg - compartment.fuel.kg, 0)
    }

    expect loads.sum(load => load.kg) <= deliveries.sum(delivery => delivery.kg) + fill_kg
  }
}

// What's left of a plan is checked afresh at each step, so rounding mustn't make it stale.
pub fn expect_to_stay_open(take left: Trip, take sequence: Sequence) {
  while not sequence.deliveries.is_empty() {
    expect left.check(sequence) succeeds
    if not sequence.loads.is_empty() {
      trip.pump_in(edit left.barge, sequence.loads.remove(0), left.marks)
      continue
    }

    done = sequence.deliveries.remove(0)
    trip.pump_out(edit left.barge, done, left.marks)
    if done.kg == done.order.kg {
      left.orders.remove(0)
    } else {
      left.orders[0].kg -= done.kg
      for edit delivery in sequence.deliveries {
        if delivery.order == done.order { delivery.order = left.orders[0] }
      }
    }
  }
}
