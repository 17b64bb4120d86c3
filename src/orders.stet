// Schedulers enter the ships' orders.
import error
import json { Json }
import sql { Row }
import server/db { Page, Tx }
import server/http { Created, SignedIn }
import server/owned
import server/row
import server/row_ids { Id }
import server/verbs { Verbs }
import ./access { Orders, Scheduler }
import ./core/fuel { BatchId, Kg, PositiveKg, Ppm }
import ./fleet
import ./names { Name }

pub fn add_routes(edit router: http.Router<Text>) {
  router.change("POST /orders", add_order)
  router.read("GET /orders", list_orders)
  router.read("GET /orders/:id", show_order)
  router.change("POST /orders/:id/cancel", cancel)
}

type Status = open | planned | delivered | canceled
Status is Json
Status is Row

pub type StatusRule {}

// The status of an order that has no steps left on any plan, in a statement that credits it with
// `more_kg`. One that was canceled is never open again.
pub fn status_off_plan(more_kg: Int) -> sql.Fragment<StatusRule> {
  """
    case
      when kg - delivered_kg - {more_kg} <= tolerance_kg then 'delivered'
      when was_canceled then 'canceled'
      else 'open' end
    """
}

data OrderRow is Json, Row {
  id: Id<Orders>,
  ship: Text,
  batch_id: BatchId,
  kg: PositiveKg,
  tolerance_kg: Kg,
  max_sulfur_ppm: Ppm,
  delivered_kg: Int,
  status: Status,
}

data NewOrder is Json {
  ship: Name,
  batch_id: BatchId,
  kg: PositiveKg,
  tolerance_kg: Kg = 0,
  max_sulfur_ppm: Ppm,
} where tolerance_kg < kg, "needs a tolerance_kg that's less than its kg"

fn add_order(scheduler: Scheduler, edit tx: Tx, new: NewOrder) -> Created<OrderRow> {
  _ = fleet.find_batches(edit tx, Set.of([new.batch_id]))
  Created(row.required(tx.execute_one<OrderRow>("""
    insert into {access.orders_for_scheduler(scheduler)}
      (ship, batch_id, kg, tolerance_kg, max_sulfur_ppm)
    values ({new.ship}, {new.batch_id}, {new.kg}, {new.tolerance_kg}, {new.max_sulfur_ppm})
    returning *
    """)))
}

data Filter is http.Query { status: Status? = none }

fn list_orders(_: SignedIn<Text>, filter: Filter, paging: owned.Wanted<100>) -> Page<OrderRow> {
  var rows = access.orders()
  if filter.status is some(status) { rows = rows.where("status = {status}") }
  db.page<OrderRow>(rows, "id", paging.page())
}

fn show_order(_: SignedIn<Text>, id: Int) -> OrderRow {
  error.found(db.find<OrderRow>(access.orders(), id))
}

pub fn require_open(edit tx: Tx, ids: [Int]) {
  found = tx.all<OrderRow>("select * from {access.orders()} where id = any({ids})")
  for id in ids {
    order = found.first_where(each => each.id.value == id)
      else fail error.not_found("there's no order {id}")
    if order.status != :open {
      fail error.conflict("order {id} is {order.status}", code: "order_not_open")
    }
  }
}

fn cancel(scheduler: Scheduler, edit tx: Tx, id: Int) -> OrderRow {
  require_open(edit tx, [id])
  row.required(
    tx.execute_one<OrderRow>(
      "update {access.orders_for_scheduler(scheduler)} set status = 'canceled', was_canceled = true where id = {id} returning *"
    )
  )
}
