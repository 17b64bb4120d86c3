// What every route has to do before it saves fuel, or saves, shows or follows a plan's steps. Each
// `pub` function here is one rule, about the calls that its transaction has made so far. The claims
// at the end of main.stet hold the routes to them.
import ./core/amending { Snapshot }
import ./core/barge { Barge }
import ./core/booking { PumpedKg }
import ./core/fuel { Fuel }
import ./core/measuring
import ./core/trip { Checked, Trip }
import ./fleet { Change, Reported }
import ./plan_rows { Remainder }

// ## Saving fuel

// What's saved in a compartment is what src/core made of that barge, in the same transaction.
pub spec fn is_worked_out(change: Change) -> Bool {
  (unmeasured, reported) = (change.cause.unmeasured(), change.cause.reported())
  match change.cause.event() {
    :transferred_out | :transferred_in => is_transferred(change)
    :loaded | :delivered => reported is some(step) and is_next_step(change, step)
    :amended => reported is some(step) and is_amended(change, step)
    :measured =>
      unmeasured is some(known) and is_measured(change, known) and is_aboard(change, known)
    :corrected =>
      unmeasured is some(known) and is_measured(change, known) and is_unmeasured(change, known)
    :cleaned => change.fuel.kg == 0
  }
}

spec fn is_transferred(change: Change) -> Bool {
  any Barge.after_transfer(before, from, to, _, marks) returned after {
    is_read(before, change.barge_id)
      and fleet.are_all_read(marks, before, [])
      and change.at == (if change.cause.event() == :transferred_out { from } else { to })
      and holds(after, change.at, change.fuel)
  }
}

spec fn is_next_step(change: Change, step: Reported) -> Bool {
  any Remainder.book(remainder, after, index, _) returned _ {
    is_read(remainder.trip.barge, change.barge_id)
      and index == 0
      and remainder.steps.first() is some(next)
      and change.at == next.compartment - 1
      and holds(after, change.at, change.fuel)
      and step.number == next.number
      and any Snapshot.of(before, position, job, marks) returned snapshot {
        identical(before, remainder.trip.barge)
          and position == change.at
          and job == remainder.job(0)
          and marks == remainder.trip.marks
          and identical(snapshot, step.snapshot)
      }
  }
}

spec fn is_amended(change: Change, step: Reported) -> Bool {
  any Snapshot.amend(snapshot, before, position, _) returned amended {
    identical(snapshot, step.snapshot)
      and is_read(before, change.barge_id)
      and position == change.at
      and identical(amended.fuel, change.fuel)
      and any fleet.find_reported(_, id, found_at) returned found {
        id == change.barge_id and found_at == change.at and identical(found, some(step))
      }
  }
}

spec fn is_measured(change: Change, known: Fuel) -> Bool {
  any measuring.after_measuring(before, found, given) returned now {
    identical(before, known)
      and identical(now, some(change.fuel))
      and (any fleet.find_batches(_, ids) returned read_batches {
        read_batches == given
          and ids.has_all(known.traces)
          and (if found.batch_id is some(named) { ids.has(named) })
      })
  }
}

spec fn is_aboard(change: Change, known: Fuel) -> Bool {
  any fleet.find(_, id) returned found { id == change.barge_id and holds(found, change.at, known) }
}

spec fn is_unmeasured(change: Change, known: Fuel) -> Bool {
  any fleet.find_unmeasured(_, id, position, _) returned found {
    id == change.barge_id and position == change.at and identical(found, some(known))
  }
}

spec fn holds(barge: Barge, at: Int, fuel: Fuel) -> Bool {
  barge.compartments.get(at) is some(compartment) and identical(compartment.fuel, fuel)
}

spec fn is_read(barge: Barge, barge_id: Int) -> Bool {
  any fleet.find(_, id) returned found { id == barge_id and identical(found, barge) }
}

// Only the route for cleanings ends a trace, unless a corrected measurement alone had added it.
pub spec fn keeps_traces(change: Change) -> Bool {
  match change.cause.event() {
    :cleaned => Fuel.cleaned called
    :corrected =>
      change.cause.unmeasured() is some(known) and change.fuel.traces.has_all(known.traces)
    else => has_earlier_traces(change)
  }
}

spec fn has_earlier_traces(change: Change) -> Bool {
  any fleet.find(_, id) returned found {
    id == change.barge_id
      and found.compartments.get(change.at) is some(compartment)
      and change.fuel.traces.has_all(compartment.fuel.traces)
  }
}

// Only a measurement or a correction can be corrected.
pub spec fn is_correctable_only_if_measured(change: Change) -> Bool {
  change.cause.unmeasured() is none or change.cause.event() is :measured | :corrected
}

// Any other line than a step or its amendment ends the time for amending.
pub spec fn is_amendable_only_if_reported(change: Change) -> Bool {
  change.cause.reported() is none or change.cause.event() is :loaded | :delivered | :amended
}

// It's saved with the barge locked.
pub spec fn is_locked(change: Change) -> Bool {
  any fleet.change_total(barge_id: id) returned _ { id == change.barge_id }
}

// ## Saving, showing and following steps

// A sequence is saved only once it has passed the check in the same transaction.
pub spec fn has_passed(checked: Checked) -> Bool {
  any Trip.check(trip, sequence) returned _ { sequence == checked.sequence and is_current(trip) }
}

// The same goes for a step that's shown or followed. One with a meter reading needn't pass, but
// it's judged by the same barge and marks.
pub spec fn is_checked_or_metered(remainder: Remainder, metered_kg: PumpedKg?) -> Bool {
  is_current(remainder.trip)
    and (metered_kg is not none
      or any Trip.check(trip, sequence) returned _ {
        identical(trip, remainder.trip) and sequence == remainder.sequence
      })
}

// Nor is it shown or followed once another plan's amendment has changed its plan's steps.
pub spec fn is_unchanged_or_metered(remainder: Remainder, metered_kg: PumpedKg?) -> Bool {
  metered_kg is not none or any plan_rows.find(_, _) returned plan {
    plan == remainder.plan and not plan.is_order_changed
  }
}

// A load's batch has its marks read, even if an amendment has left it with no order.
pub spec fn knows_marks_of_loads(remainder: Remainder) -> Bool {
  fleet.are_all_read(
    remainder.trip.marks,
    remainder.trip.barge,
    remainder.sequence.loads.map(load => load.batch.id),
  )
}

// Its barge was read from the database, and so was every mark that could matter.
spec fn is_current(trip: Trip) -> Bool {
  (any fleet.find(_, _) returned found { identical(found, trip.barge) })
    and fleet.are_all_read(trip.marks, trip.barge, trip.orders.map(order => order.batch.id))
}
