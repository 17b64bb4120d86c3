// Crews work through a plan's steps, report what they pumped, and amend a mistyped reading.
import error
import json { Json }
import server/db { Tx }
import server/http
import server/row
import server/verbs { Verbs }
import ./access { Crew }
import ./core/amending { Amended, Snapshot }
import ./core/barge { Hazard }
import ./core/booking { PumpedKg, Refusal }
import ./core/fuel { Kg }
import ./fleet { Change, Reported }
import ./orders
import ./plan_rows { Outcome, StepRow }
import ./plan_view { PlanView }

pub fn add_routes(edit router: http.Router<Text>) {
  router.with(http.Options { cpu: 20s }, group => {
    group.change("POST /plans/:id/steps/:number/done", report_step)
    group.change("PUT /plans/:id/steps/:number/kg", amend_step)
  })
}

// ## Reporting a step

data Report is Json { kg: PumpedKg? }

// A report needn't have a body.
fn report_step(
  crew: Crew,
  edit tx: Tx,
  id: Int,
  number: Int,
  body: http.Body,
  report: http.Later<Report>,
) -> PlanView {
  metered_kg = if body.bytes.is_empty() { none } else { report.read().kg }
  finish_step(crew, edit tx, id, number, metered_kg)
}

fn finish_step(crew: Crew, edit tx: Tx, id: Int, number: Int, metered_kg: PumpedKg?) -> PlanView {
  claim if succeeds {
    mark_done.calls.size == 1 and fleet.change_total.calls.size == 1
  }

  // The step that's marked is the one that was reported, and just its kilograms have been booked.
  claim before mark_done(_, _, step, done) {
    step.number == number
      and done.kg == (metered_kg else step.kg)
      and any plan_rows.find_open(_, plan_id) returned plan {
        plan_id == id and any fleet.change_total(_, _, barge_id, change_kg) returned _ {
          barge_id == plan.barge_id and change_kg == gain_kg(step, done.kg)
        }
      }
  }

  // A delivery's order is credited once, with those same kilograms.
  claim credit.calls.size <= 1
  claim before credit(_, _, order_id, kg, _) {
    any mark_done(_, _, step, done) returned _ { step.order_id == order_id and done.kg == kg }
  }

  claim if succeeds {
    any mark_done(_, _, step, _) returned _ { step.order_id is none or credit.calls.size == 1 }
  }

  plan = plan_rows.find_open(edit tx, id)
  remainder = plan_rows.find_remainder(edit tx, plan)
  next = remainder.steps[0]
  if number != next.number {
    fail error.conflict("the next step is number {next.number}", code: "not_next_step")
  }

  // A meter reading is a fact. Without one, the whole of the rest has to be safe, so that fuel
  // isn't loaded for a delivery that can't be made.
  if metered_kg is none {
    remainder.check() catch hazard { fail stale(hazard) }
  }

  var after = copy remainder.trip.barge
  done = remainder.book(edit after, 0, metered_kg) catch refusal { fail refuse(refusal) }

  at = next.compartment - 1
  snapshot = Snapshot.of(remainder.trip.barge, at, remainder.job(0), remainder.trip.marks)
  fleet.change_total(edit tx, crew, plan.barge_id, next.action().sign * done.kg)
  fleet.save_fuel(edit tx, crew, Change {
    barge_id: plan.barge_id,
    at,
    fuel: after.compartments[at].fuel,
    cause: :report(Reported { plan_id: id, number, snapshot }),
  })

  mark_done(edit tx, crew, next, done)

  if next.order_id is some(order_id) {
    steps = remainder.steps[1..].filter(step => step.order_id == order_id)
    owed_kg = remainder.sequence.deliveries[0].order.kg
    settle(edit tx, crew, Outstanding { order_id, owed_kg, plan_id: id, steps }, done.kg)
  } else if remainder.sequence.deliveries.is_empty() {
    // An amendment has left the plan with only its loads.
    close_if_finished(edit tx, crew, id)
  }

  plan_view.view(edit tx, id)
}

// What the barge gains when a step pumps `kg`. It's for the claims, so it doesn't use Action.
spec fn gain_kg(step: StepRow, kg: Int) -> Int {
  if step.order_id is none { kg } else { -kg }
}

fn mark_done(edit tx: Tx, crew: Crew, step: StepRow, done: Outcome) {
  tx.must_change("""
    update {access.steps_for_crew(crew)}
    set is_done = true, kg = {done.kg}, planned_kg = {step.kg},
      breaches = {done.breaches}::text[], sulfur_ppm = {done.sulfur_ppm},
      compartment_kg = {done.compartment_kg}, imbalance_kg = {done.imbalance_kg}
    where plan_id = {step.plan_id} and number = {step.number}
    """)
}

// ## Amending its reading

data Amendment is Json { kg: PumpedKg }

fn amend_step(crew: Crew, edit tx: Tx, id: Int, number: Int, wanted: Amendment) -> PlanView {
  claim if succeeds {
    mark_amended.calls.size == 1 and fleet.change_total.calls.size == 1
  }

  // The step that's marked is the plan's last, and the barge is booked just the difference from the
  // amount that it had.
  claim before mark_amended(_, _, step, kg, amended) {
    step.number == number
      and kg == wanted.kg
      and (any plan_rows.find_last_done(_, plan_id) returned last {
        plan_id == id and last == step
      })
      and (any Snapshot.amend(_, _, _, amended_kg) returned found {
        amended_kg == kg and identical(found, amended)
      })
      and any plan_rows.find(_, plan_id) returned plan {
        plan_id == id and any fleet.change_total(_, _, barge_id, change_kg) returned _ {
          barge_id == plan.barge_id and change_kg == gain_kg(step, kg - step.kg)
        }
      }
  }

  // A delivery's order is credited once, with that same difference.
  claim credit.calls.size <= 1
  claim before credit(_, _, order_id, more_kg, _) {
    any mark_amended(_, _, step, kg, _) returned _ {
      step.order_id == order_id and more_kg == kg - step.kg
    }
  }

  claim if succeeds {
    any mark_amended(_, _, step, _, _) returned _ {
      step.order_id is none or credit.calls.size == 1
    }
  }

  // What's booked again is what was set aside for this very step.
  claim before fleet.save_fuel(change: change) {
    change.cause.event() == :amended
      and change.cause.reported() is some(step)
      and step.plan_id == id
      and step.number == number
  }

  plan = plan_rows.find(edit tx, id)
  step = plan_rows.find_last_done(edit tx, id) else fail not_correctable()
  if step.number != number { fail not_correctable() }

  at = step.compartment - 1
  reported = fleet.find_reported(edit tx, plan.barge_id, at) else fail not_correctable()
  if reported.plan_id != id or reported.number != number { fail not_correctable() }

  barge = fleet.find(edit tx, plan.barge_id)
  amended = reported.snapshot.amend(barge, at, wanted.kg) catch refusal { fail refuse(refusal) }
  if not amended.fuel.traces.has_all(barge.compartments[at].fuel.traces) {
    panic("nothing has added a trace since the step")
  }

  more_kg = wanted.kg - step.kg
  fleet.change_total(edit tx, crew, plan.barge_id, step.action().sign * more_kg)
  fleet.save_fuel(edit tx, crew, Change {
    barge_id: plan.barge_id,
    at,
    fuel: amended.fuel,
    cause: :amendment(reported),
  })

  mark_amended(edit tx, crew, step, wanted.kg, amended)
  if step.order_id is some(order_id) { amend_order(edit tx, crew, id, order_id, more_kg) }
  plan_view.view(edit tx, id)
}

fn mark_amended(edit tx: Tx, crew: Crew, step: StepRow, kg: PumpedKg, amended: Amended) {
  tx.must_change("""
    update {access.steps_for_crew(crew)}
    set kg = {kg}, breaches = {amended.booked.breaches}::text[],
      sulfur_ppm = {amended.booked.sulfur_ppm}, compartment_kg = {amended.fuel.kg},
      imbalance_kg = {amended.imbalance_kg}
    where plan_id = {step.plan_id} and number = {step.number}
    """)
}

// The order may be on a later plan than the amended step's by now.
fn amend_order(edit tx: Tx, crew: Crew, plan_id: Int, order_id: Int, more_kg: Int) {
  order = find_outstanding(edit tx, order_id)
  settle(edit tx, crew, order, more_kg)

  // The steps added up to what was owed, so any difference has changed them. Another plan's crew
  // may be pumping what they were shown.
  if order.plan_id is some(other_id) and other_id != plan_id and more_kg != 0 {
    tx.must_change(
      "update {access.plans_for_crew(crew)} set is_order_changed = true where id = {other_id}"
    )
  }
}

// ## Settling an order, after a report or an amendment

// What an order is owed, and its remaining steps on the open plan that has it, if one does.
data Outstanding { order_id: Int, owed_kg: Int, plan_id: Int?, steps: List<StepRow> }

fn find_outstanding(edit tx: Tx, order_id: Int) -> Outstanding {
  steps = tx.all<StepRow>("""
    select plan_step.* from {access.steps()} join {access.plans()} on plan.id = plan_id
    where order_id = {order_id} and not is_done and status = 'open' order by number
    """)
  owed_kg = row.required(
    tx.one<Int>("select kg - delivered_kg from {access.orders()} where id = {order_id}")
  )
  Outstanding { order_id, owed_kg, plan_id: steps.first()?.plan_id, steps }
}

// Credits the order with `more_kg`, which is negative if an amendment lowers a reading. Its
// remaining steps take up the difference, which may leave their plan with none.
fn settle(edit tx: Tx, crew: Crew, order: Outstanding, more_kg: Int) {
  kept = replan(edit tx, crew, order.steps, max(order.owed_kg - more_kg, 0))
  credit(edit tx, crew, order.order_id, more_kg, has_steps: kept > 0)
  if kept == 0 and order.plan_id is some(id) { close_if_finished(edit tx, crew, id) }
}

// Makes an order's remaining steps add up to `owed_kg`, and returns how many of them are kept.
fn replan(edit tx: Tx, crew: Crew, steps: [StepRow], owed_kg: Kg) -> Int {
  amounts = booking.respread(steps.map(step => step.kg), owed_kg)
  for at, step in steps {
    if amounts[at] == 0 {
      tx.must_change("""
        delete from {access.steps_for_crew(crew)}
        where plan_id = {step.plan_id} and number = {step.number}
        """)
    } else if amounts[at] != step.kg {
      tx.must_change("""
        update {access.steps_for_crew(crew)} set kg = {amounts[at]}
        where plan_id = {step.plan_id} and number = {step.number}
        """)
    }
  }

  amounts.count(kg => kg > 0)
}

// An order that has no steps left leaves the plan, even if the plan goes on.
fn credit(edit tx: Tx, crew: Crew, order_id: Int, kg: Int, has_steps: Bool) {
  tx.must_change("""
    update {access.orders_for_crew(crew)}
    set delivered_kg = delivered_kg + {kg},
      status = case when {has_steps} then status else {orders.status_off_plan(kg)} end
    where id = {order_id}
    """)
}

fn close_if_finished(edit tx: Tx, crew: Crew, plan_id: Int) {
  tx.execute("""
    update {access.plans_for_crew(crew)} set status = 'done'
    where id = {plan_id} and not exists (
      select 1 from {access.steps()} where plan_step.plan_id = {plan_id} and not plan_step.is_done)
    """)
}

// ## Refusals

fn stale(hazard: Hazard) -> error.Error {
  error.conflict("this plan has to be replaced, as {hazard.explanation}", code: "plan_stale")
}

fn not_correctable() -> error.Error {
  error.conflict(
    "only a plan's last reported step can be amended, while it's its compartment's latest line",
    code: "not_correctable",
  )
}

fn refuse(refusal: Refusal) -> error.Error {
  match refusal {
    :over_capacity => error.conflict("the compartment can't hold that much", code: "over_capacity")
    :not_aboard => error.conflict("the compartment doesn't have that much", code: "not_aboard")
  }
}
