// Crews work through a plan's steps.
import error
import server/db { Tx }
import server/http
import server/verbs { Verbs }
import ./access { Crew }
import ./core/barge { Hazard }
import ./fleet
import ./plan_rows
import ./plan_view { PlanView }

pub fn add_routes(edit router: http.Router<Text>) {
  router.with(http.Options { cpu: 20s }, group => {
    group.change("POST /plans/:id/steps/:number/done", finish_step)
  })
}

// The whole of the rest has to be safe, so that fuel isn't loaded for a delivery that can't be
// made.
fn finish_step(crew: Crew, edit tx: Tx, id: Int, number: Int) -> PlanView {
  plan = plan_rows.find_open(edit tx, id)
  remainder = plan_rows.find_remainder(edit tx, plan)
  next = remainder.steps[0]
  if number != next.number {
    fail error.conflict("the next step is number {next.number}", code: "not_next_step")
  }

  _ = remainder.trip.check(remainder.sequence) catch hazard { fail stale(hazard) }
  var after = copy remainder.trip.barge
  done = plan_view.perform(edit after, remainder, 0) catch _ { panic("it passed the check") }

  at = next.compartment - 1
  event: fleet.Event = if next.order_id is none { :loaded } else { :delivered }
  fleet.change_total(
    edit tx,
    crew,
    plan.barge_id,
    if event == :loaded { next.kg } else { -next.kg },
  )
  fleet.save_fuel(edit tx, crew, plan.barge_id, at, after.compartments[at].fuel, event)
  tx.must_change("""
    update {access.steps_for_crew(crew)}
    set is_done = true, sulfur_ppm = {done.sulfur_ppm}, compartment_kg = {done.compartment_kg},
      imbalance_kg = {done.imbalance_kg}
    where plan_id = {id} and number = {number}
    """)

  if next.order_id is some(order_id) {
    tx.must_change("""
      update {access.orders_for_crew(crew)}
      set delivered_kg = delivered_kg + {next.kg},
        status = case when delivered_kg + {next.kg} = kg then 'delivered' else status end
      where id = {order_id}
      """)
  }

  if remainder.steps.size == 1 {
    tx.must_change("update {access.plans_for_crew(crew)} set status = 'done' where id = {id}")
  }

  plan_view.view(edit tx, id)
}

fn stale(hazard: Hazard) -> error.Error {
  error.conflict("this plan has to be replaced, as {hazard.explanation}", code: "plan_stale")
}
