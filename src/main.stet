// An HTTP service that tracks the fuel on refueling barges, and plans their trips. Any number of
// copies can share the database. NOTES.md has the rules that must always hold.

import cores
import keys
import settings
import system
import server/config
import server/db { Db, Tx }
import server/http
import ./access { Role }
import ./accounts
import ./batches
import ./database
import ./progress
import ./plans
import ./outlook
import ./orders
import ./crew
import ./barges
import ./core/amending { Snapshot }
import ./core/barge { Barge }
import ./core/trip { Trip }
import ./core/fuel { Fuel }
import ./core/measuring
import ./fleet { Change, Reported }
import ./plan_view
import ./plan_rows { Remainder }

// ## What every route has to do, including those that are added later

// What's saved in a compartment is what src/core made of that barge, in the same transaction.
claim before fleet.save_fuel(change: change) inside db.change {
  (unmeasured, reported) = (change.cause.unmeasured(), change.cause.reported())
  match change.cause.event() {
    :transferred_out | :transferred_in => is_transferred(change)
    :loaded | :delivered => reported is some(step) and is_next_step(change, step)
    :amended => reported is some(step) and is_amended(change, step)
    :measured =>
      unmeasured is some(known) and is_measured(change, known) and is_aboard(change, known)
    :corrected =>
      unmeasured is some(known) and is_measured(change, known) and is_unmeasured(change, known)
    :cleaned => change.fuel.kg == 0
  }
}

// Only the route for cleanings ends a trace, unless a corrected measurement alone had added it.
claim before fleet.save_fuel(change: change) inside db.change {
  match change.cause.event() {
    :cleaned => Fuel.cleaned called
    :corrected =>
      change.cause.unmeasured() is some(known) and change.fuel.traces.has_all(known.traces)
    else => keeps_traces(change)
  }
}

claim never uses Fuel.cleaned except [crew.clean]

// Only a measurement or a correction can be corrected.
claim before fleet.save_fuel(change: change) inside db.change {
  change.cause.unmeasured() is none or change.cause.event() is :measured | :corrected
}

// Any other line than a step or its amendment ends the time for amending.
claim before fleet.save_fuel(change: change) inside db.change {
  change.cause.reported() is none or change.cause.event() is :loaded | :delivered | :amended
}

// It's saved with the barge locked.
claim before fleet.save_fuel(change: change) inside db.change {
  any fleet.change_total(barge_id: id) returned _ { id == change.barge_id }
}

claim never uses access.barges_for_crew except [fleet.change_total]
claim never uses access.compartments_for_crew except [fleet.save_fuel]
claim never uses access.compartments_for_terminal except [fleet.raise_sulfur]
claim never uses access.steps_for_crew except [progress.finish_step, progress.amend_step]
claim never uses access.steps_for_scheduler except [plan_rows.insert_steps]

// A sequence is saved only once it has passed the check in the same transaction.
claim before plan_rows.insert_steps(_, _, _, checked) inside db.change {
  any Trip.check(trip, sequence) returned _ { sequence == checked.sequence and is_current(trip) }
}

// The same goes for a step that's shown or followed. One with a meter reading needn't pass, but
// it's judged by the same barge and marks.
claim before Remainder.book(remainder, _, _, metered_kg) inside db.change, plan_view.view {
  is_current(remainder.trip)
    and (metered_kg is not none
      or any Trip.check(trip, sequence) returned _ {
        identical(trip, remainder.trip) and sequence == remainder.sequence
      })
}

// Nor is it shown or followed once another plan's amendment has changed its plan's steps.
claim before Remainder.book(remainder, _, _, metered_kg) inside db.change, plan_view.view {
  metered_kg is not none or any plan_rows.find(_, _) returned plan {
    plan == remainder.plan and not plan.is_order_changed
  }
}

// A load's batch has its marks read, even if an amendment has left it with no order.
claim before Remainder.book(remainder, _, _, _) inside db.change, plan_view.view {
  fleet.are_all_read(
    remainder.trip.marks,
    remainder.trip.barge,
    remainder.sequence.loads.map(load => load.batch.id),
  )
}

spec fn is_transferred(change: Change) -> Bool {
  any Barge.after_transfer(before, from, to, _, marks) returned after {
    is_read(before, change.barge_id)
      and fleet.are_all_read(marks, before, [])
      and change.at == (if change.cause.event() == :transferred_out { from } else { to })
      and holds(after, change.at, change.fuel)
  }
}

spec fn is_next_step(change: Change, step: Reported) -> Bool {
  any Remainder.book(remainder, after, index, _) returned _ {
    is_read(remainder.trip.barge, change.barge_id)
      and index == 0
      and remainder.steps.first() is some(next)
      and change.at == next.compartment - 1
      and holds(after, change.at, change.fuel)
      and step.number == next.number
      and any Snapshot.of(before, position, job, marks) returned snapshot {
        identical(before, remainder.trip.barge)
          and position == change.at
          and job == remainder.job(0)
          and marks == remainder.trip.marks
          and identical(snapshot, step.snapshot)
      }
  }
}

spec fn is_amended(change: Change, step: Reported) -> Bool {
  any Snapshot.amend(snapshot, before, position, _) returned amended {
    identical(snapshot, step.snapshot)
      and is_read(before, change.barge_id)
      and position == change.at
      and identical(amended.fuel, change.fuel)
      and any fleet.find_reported(_, id, found_at) returned found {
        id == change.barge_id and found_at == change.at and identical(found, some(step))
      }
  }
}

spec fn is_measured(change: Change, known: Fuel) -> Bool {
  any measuring.after_measuring(before, found, given) returned now {
    identical(before, known)
      and identical(now, some(change.fuel))
      and (any fleet.find_batches(_, ids) returned read_batches {
        read_batches == given
          and ids.has_all(known.traces)
          and (if found.batch_id is some(named) { ids.has(named) })
      })
  }
}

spec fn is_aboard(change: Change, known: Fuel) -> Bool {
  any fleet.find(_, id) returned found { id == change.barge_id and holds(found, change.at, known) }
}

spec fn is_unmeasured(change: Change, known: Fuel) -> Bool {
  any fleet.find_unmeasured(_, id, position, _) returned found {
    id == change.barge_id and position == change.at and identical(found, some(known))
  }
}

spec fn keeps_traces(change: Change) -> Bool {
  any fleet.find(_, id) returned found {
    id == change.barge_id
      and found.compartments.get(change.at) is some(compartment)
      and change.fuel.traces.has_all(compartment.fuel.traces)
  }
}

spec fn holds(barge: Barge, at: Int, fuel: Fuel) -> Bool {
  barge.compartments.get(at) is some(compartment) and identical(compartment.fuel, fuel)
}

spec fn is_read(barge: Barge, barge_id: Int) -> Bool {
  any fleet.find(_, id) returned found { id == barge_id and identical(found, barge) }
}

// Its barge was read from the database, and so was every mark that could matter.
spec fn is_current(trip: Trip) -> Bool {
  (any fleet.find(_, _) returned found { identical(found, trip.barge) })
    and fleet.are_all_read(trip.marks, trip.barge, trip.orders.map(order => order.batch.id))
}

// ## The server

fn add_routes(edit router: http.Router<Text>) {
  accounts.add_routes(edit router)
  batches.add_routes(edit router)
  barges.add_routes(edit router)
  crew.add_routes(edit router)
  orders.add_routes(edit router)
  outlook.add_routes(edit router)
  plans.add_routes(edit router)
  progress.add_routes(edit router)
  router.health("/healthz", () => true)
}

// HOSTS lists the names that the server answers to, and DATABASE_URL names the database.
fn main() {
  system.private_file_modes()  // so that this machine's other users can't read what it saves
  host = settings.host("HOST") else "127.0.0.1"
  port = settings.port("PORT") else 8080
  admin_token = Keys.get("ADMIN_TOKEN") else fail config.invalid("ADMIN_TOKEN", "it isn't set")
  if not keys.has_min_size(admin_token, 16) {
    fail config.invalid("ADMIN_TOKEN", "it's under 16 bytes, so it could be guessed")
  }

  http_config = http.Config { max_body: 65_536, staff_role: Int(Role.operator) }

  // Check the settings first, since a migration can't be undone.
  http_config.validate(host)

  // Transactions behave as if they ran one at a time, across all copies of the server. So what a
  // handler has checked is still true when it commits.
  var opened = db.open_from_settings(db.all_serializable())
  opened.migrate<database.Migrations>()

  // Up to four cores serve requests. They share what's created above, and the database's
  // connections. Each has its own copy of anything that's created inside this call
  // (`stet doc SERVICE.cores`).
  cores.each(config.core_count(port), _ => {
    with Db = opened {
      http.serve(
        host,
        port,
        http_config,
        request => access.sign_in(request, admin_token),
        http.json_errors,
        add_routes,
      )
    }
  })
}
