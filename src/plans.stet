// Schedulers ask for a barge's next trip to be planned.
import error
import json { Json }
import server/db { Page, Tx }
import server/http { Created, SignedIn }
import server/owned
import server/row
import server/verbs { Verbs }
import ./access { Scheduler }
import ./core/margin { MarginKg }
import ./core/planner { NoPlan }
import ./core/safety
import ./core/trip { Sequence, Trip }
import ./orders
import ./plan_rows { PlanRow }
import ./plan_view { PlanSummary, PlanView }
import ./fleet

pub fn add_routes(edit router: http.Router<Text>) {
  router.change("POST /plans/:id/cancel", cancel)

  // This may take the whole search twice, if there's a cargo to spare.
  router.with(http.Options { cpu: 40s, time_limit: 60s }, group => {
    group.change_after("POST /barges/:id/plans", propose, adopt)
  })

  // Each of these goes through every remaining step.
  router.with(http.Options { cpu: 20s }, group => {
    group.query("GET /plans/:id", show_plan)
    group.query("GET /barges/:id/plans", list_plans)
  })
}

const max_orders = 50

type OrderIds = List<Int> where 1 <= it.size <= max_orders

data NewPlan is Json { order_ids: OrderIds, may_load: Bool = true, margin_kg: MarginKg = 0 }
data Proposal { barge_id: Int, order_ids: List<Int>, margin_kg: MarginKg, sequence: Sequence }

// The search runs outside any transaction, so that it holds no connection and is never repeated.
fn propose(
  _: Scheduler,
  take _key: http.CallKey,
  request: http.Request,
  id: Int,
  new: NewPlan,
) -> Proposal {
  if Set.of(new.order_ids).size != new.order_ids.size {
    fail error.bad_request("an order is listed twice")
  }

  trip = db.snapshot(tx => find_free_trip(edit tx, id, new.order_ids))
  sequence = request.compute(() => planner.plan(trip, new.may_load, new.margin_kg) catch reason {
    fail explain(reason)
  })

  Proposal { barge_id: id, order_ids: new.order_ids, margin_kg: new.margin_kg, sequence }
}

// Anything may have changed during the search, so it's all read and checked again.
fn adopt(scheduler: Scheduler, edit tx: Tx, proposal: Proposal) -> Created<PlanView> {
  claim before plan_rows.insert_steps(_, _, _, saved) {
    any fleet.find(_, barge_id) returned found {
      barge_id == proposal.barge_id
        and safety.keeps_margin(found, saved.sequence, proposal.margin_kg)
    }
  }

  trip = find_free_trip(edit tx, proposal.barge_id, proposal.order_ids)
  checked = trip.check(proposal.sequence) catch _ { fail changed() }
  if not margin.is_kept(trip.barge, proposal.sequence, proposal.margin_kg) { fail changed() }

  id = row.required(
    tx.execute_one<Int>(
      "insert into {access.plans_for_scheduler(scheduler)} (barge_id) values ({proposal.barge_id}) returning id"
    )
  )
  plan_rows.insert_steps(edit tx, scheduler, id, checked)
  tx.execute("""
    update {access.orders_for_scheduler(scheduler)} set status = 'planned'
    where id = any({proposal.order_ids})
    """)
  Created(plan_view.view(edit tx, id))
}

fn changed() -> error.Error {
  error.conflict("the barge or a batch changed during planning, so ask again", code: "changed")
}

// Fails unless the barge and all of the orders are free to be planned.
fn find_free_trip(edit tx: Tx, barge_id: Int, order_ids: [Int]) -> Trip {
  open_plan =
    tx.one<Int>("select id from {access.plans()} where barge_id = {barge_id} and status = 'open'")
  if open_plan is some(id) {
    fail error.conflict("the barge has to finish or cancel plan {id} first", code: "barge_busy")
  }

  orders.require_open(edit tx, order_ids)
  plan_rows.find_trip(edit tx, barge_id, order_ids)
}

fn explain(reason: NoPlan) -> error.Error {
  match reason {
    :margin_too_wide => error.conflict(
      "the margin has to be less than the barge's balance limit",
      code: "margin_too_wide",
    )
    :out_of_balance => error.conflict(
      "the barge is already out of balance, so transfer fuel first",
      code: "out_of_balance",
    )
    :no_compartment(id) => error.conflict(
      "no compartment can serve order {id}, and the barge's outlook says why",
      code: "no_compartment",
    )
    :too_little_room(batch_id, most_kg) => error.conflict(
      "the barge can deliver at most {most_kg} kg of batch {batch_id}",
      code: "too_little_room",
    )
    :not_found => error.conflict(
      "no way was found to carry these orders within their limits and in balance",
      code: "no_plan_found",
    )
    :too_many_steps => error.conflict(
      "no way was found to keep within the balance limit in {planner.max_steps} steps",
      code: "too_many_steps",
    )
  }
}

// What was pumped stays pumped. An order that's short by more than its tolerance is open again.
fn cancel(scheduler: Scheduler, edit tx: Tx, id: Int) -> PlanView {
  _ = plan_rows.find_open(edit tx, id)
  order_ids = tx.all<Int?>(
    "select distinct order_id from {access.steps()} where plan_id = {id} and not is_done"
  ).filter_map(order_id => order_id)

  tx.execute("""
    update {access.orders_for_scheduler(scheduler)} set status = {orders.status_off_plan(0)}
    where id = any({order_ids})
    """)
  tx.must_change(
    "update {access.plans_for_scheduler(scheduler)} set status = 'canceled' where id = {id}"
  )
  plan_view.view(edit tx, id)
}

fn show_plan(_: SignedIn<Text>, edit tx: Tx, id: Int) -> PlanView { plan_view.view(edit tx, id) }

fn list_plans(
  _: SignedIn<Text>,
  edit tx: Tx,
  id: Int,
  paging: owned.Wanted<100>,
) -> Page<PlanSummary> {
  _ = fleet.find_row(edit tx, id)
  page = tx.page<PlanRow>(access.plans().where("barge_id = {id}"), "id desc", paging.page())
  Page { items: page.items.map(plan => plan_view.summarize(edit tx, plan)), next: page.next }
}
