// Saves a plan's steps, and reads back what's left of it as a trip on the barge as it is now. It
// also works out what each remaining step would book there.
import error
import sql { Row }
import server/db { Tx }
import ./access { Scheduler }
import ./core/barge { Barge, Hazard }
import ./core/booking { Breach, Job, PumpedKg }
import ./core/fuel { Batch, BatchId, Kg, PositiveKg, Ppm }
import ./core/trip { Checked, Delivery, Load, Order, Sequence, Trip }
import ./fleet

// This isn't Json, since a plan that's saved as open may be stale. Replies have a Standing.
pub type Status = open | done | canceled
pub Status is Row

pub data PlanRow {
  id: Int,
  barge_id: Int,
  status: Status,
  is_order_changed: Bool,  // Whether another plan's amendment has changed its steps.
}

pub PlanRow is Row

// `sign` says whether the step adds to the fuel aboard, or takes from it.
pub table Action | sign: Int {
  load           | 1
  deliver        | -1
}

pub data StepRow {
  plan_id: Int,
  number: Int,
  compartment: Int,
  batch_id: BatchId,
  order_id: Int?,
  kg: PositiveKg,
}

pub StepRow is Row

pub fn StepRow.action(self) -> Action {
  if @order_id is none { :load } else { :deliver }
}

// What a step pumped, and what came of that.
pub data Outcome {
  kg: Kg,
  sulfur_ppm: Ppm,     // Of the mix that a load makes, or that a ship gets.
  compartment_kg: Kg,  // After the step.
  imbalance_kg: Int,   // After the step.
  breaches: List<Breach>,
}

pub Outcome is Row { kg as "pumped_kg" }

pub fn find(edit tx: Tx, id: Int) -> PlanRow { error.found(tx.find<PlanRow>(access.plans(), id)) }

pub fn find_open(edit tx: Tx, id: Int) -> PlanRow {
  plan = find(edit tx, id)
  if plan.status != :open {
    fail error.conflict("plan {id} is {plan.status}", code: "plan_not_open")
  }

  plan
}

pub fn find_last_done(edit tx: Tx, plan_id: Int) -> StepRow? {
  tx.one<StepRow>("""
    select * from {access.steps()} where plan_id = {plan_id} and is_done
    order by number desc limit 1
    """)
}

data Owed is Row {
  id: Int,
  batch_id: BatchId,
  sulfur_ppm: Ppm,
  kg: PositiveKg,
  tolerance_kg: Kg,
  max_sulfur_ppm: Ppm,
}

// None of the orders may have been delivered in full. `loaded` has any batches that are to be
// loaded.
pub fn find_trip(edit tx: Tx, barge_id: Int, order_ids: [Int], loaded: [BatchId] = []) -> Trip {
  rows = tx.all<Owed>("""
    select ship_order.id, batch_id, sulfur_ppm, kg - delivered_kg as kg, tolerance_kg, max_sulfur_ppm
    from {access.orders()} join {access.batches()} on batch.id = batch_id
    where ship_order.id = any({order_ids})
    """)
  orders = order_ids.map(id => {
    row = rows.first_where(each => each.id == id) else panic("orders are never deleted")
    batch = Batch { id: row.batch_id, sulfur_ppm: row.sulfur_ppm }
    Order {
      id,
      batch,
      kg: row.kg,
      tolerance_kg: row.tolerance_kg,
      max_sulfur_ppm: row.max_sulfur_ppm,
    }
  })

  barge = fleet.find(edit tx, barge_id)
  marks = fleet.marks_for(edit tx, barge, orders.map(order => order.batch.id) + loaded)
  Trip { barge, marks, orders }
}

pub fn insert_steps(edit tx: Tx, scheduler: Scheduler, plan_id: Int, checked: Checked) {
  var rows = List<StepRow>()
  for load in checked.sequence.loads {
    rows.push(StepRow {
      plan_id,
      number: rows.size + 1,
      compartment: load.at + 1,
      batch_id: load.batch.id,
      order_id: none,
      kg: load.kg,
    })
  }

  for delivery in checked.sequence.deliveries {
    rows.push(StepRow {
      plan_id,
      number: rows.size + 1,
      compartment: delivery.at + 1,
      batch_id: delivery.order.batch.id,
      order_id: delivery.order.id,
      kg: delivery.kg,
    })
  }

  _ = tx.insert_all(access.steps_for_scheduler(scheduler), rows)
}

// The steps of an open plan that aren't done, as they're stored and as src/core sees them.
pub data Remainder { plan: PlanRow, steps: List<StepRow>, trip: Trip, sequence: Sequence }

// Fails with the hazard that makes the plan stale, if there is one.
pub fn Remainder.check(self) {
  if @plan.is_order_changed { fail Hazard.order_changed }
  _ = @trip.check(@sequence)
}

pub fn Remainder.job(self, index: Size) -> Job {
  loads = @sequence.loads
  if index < loads.size { return :load(loads[index].batch) }
  :deliver(@sequence.deliveries[index - loads.size].order)
}

// Carries out the step at `index` on `barge`, which has had the ones before it. Without
// `metered_kg`, it pumps what was planned.
pub fn Remainder.book(self, edit barge: Barge, index: Size, metered_kg: PumpedKg?) -> Outcome {
  claim if succeeds {
    barge.compartments.size == (old barge).compartments.size
      and every at in 0..barge.compartments.size {
        barge.compartments[at].fuel.traces.has_all((old barge).compartments[at].fuel.traces)
      }
  }

  step = @steps[index]
  (at, kg) = (step.compartment - 1, metered_kg else step.kg)
  booked = booking.book(edit barge, at, @job(index), kg, @trip.marks)
  Outcome {
    kg,
    sulfur_ppm: booked.sulfur_ppm,
    compartment_kg: barge.compartments[at].fuel.kg,
    imbalance_kg: barge.imbalance_kg(),
    breaches: booked.breaches,
  }
}

pub fn find_remainder(edit tx: Tx, plan: PlanRow) -> Remainder {
  claim if succeeds {
    fleet.are_all_read(
      result.trip.marks,
      result.trip.barge,
      result.sequence.loads.map(load => load.batch.id),
    )
  }

  steps = tx.all<StepRow>(
    "select * from {access.steps()} where plan_id = {plan.id} and not is_done order by number"
  )

  // A load may outlast its orders, if an earlier plan's step is amended to all that they're owed.
  loaded = Set.of(steps.filter(step => step.action() == :load).map(step => step.batch_id))
  batches = if loaded.is_empty() { [] } else { fleet.find_batches(edit tx, loaded) }
  order_ids = Set.of(steps.filter_map(step => step.order_id)).keys()
  trip = find_trip(edit tx, plan.barge_id, order_ids, batches.map(batch => batch.id))

  var sequence = Sequence {}
  for step in steps {
    invariant every load in sequence.loads { batches.has(load.batch) }

    at = step.compartment - 1
    if step.order_id is some(id) {
      order = trip.orders.first_where(each => each.id == id) else panic("it was just read")
      sequence.deliveries.push(Delivery { at, order, kg: step.kg })
    } else {
      batch = batches.first_where(each => each.id == step.batch_id) else panic("it was just read")
      sequence.loads.push(Load { at, batch, kg: step.kg })
    }
  }

  Remainder { plan, steps, trip, sequence }
}
