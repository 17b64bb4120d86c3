// What the database refuses, whichever route tries it.
import keys { KeyChecks }
import sql
import server/db
import server/scenarios
import server/test_db
import ../main { server_keys, with_server }
import ./calls { add_barge, add_batch, finish, measure, small }
import ./setups { load_for_one_ship }

with scenarios
with Keys, KeyChecks = server_keys()

// Sends these statements as one transaction, and returns the rule that stopped it, if any did.
fn broken_rule(statements: [Sql]) -> Text? {
  with db.Pool = db.new_pool(), db.Db = test_db.of_scene() {
    db.transaction(
      tx => for statement in statements { tx.execute(db.unchecked(statement)) }
    ) catch e {
      return "{e.reason}".trim_prefix("it broke the rule ")
    }
  }

  none
}

fn add_kg(number: Int, kg: Int) -> Sql {
  """
    update compartment set kg = kg + {kg}, sulfur_mg = (kg + {kg}) * 900, loaded_kg = 0
    where number = {number}
    """
}

test "the database refuses a transfer that changes the total" {
  with_server(() => {
    (petrel, light) = (add_barge(small(["center", "center"])), add_batch(:light))
    for number in [1, 2] { _ = measure(petrel, number, 9_000, light) }
    expect broken_rule([add_kg(1, -100), add_kg(2, 100)]) is none
    expect broken_rule([add_kg(1, -100), add_kg(2, 101)]) == "barge_adds_up"
    expect broken_rule([add_kg(1, -100)]) == "barge_adds_up"
    expect broken_rule(["update barge set total_kg = total_kg - 100"]) == "barge_adds_up"
  })
}

const lower_total: Sql = "update barge set total_kg = total_kg - 9000"
const credit_order: Sql = "update ship_order set delivered_kg = kg, status = 'delivered'"
const tick_step: Sql = """
  update plan_step set is_done = true, sulfur_ppm = 900, compartment_kg = 500, imbalance_kg = 0
  where number = 2
  """

test "the database refuses a delivery unless it leaves the barge and reaches the order, once" {
  with_server(() => {
    load_for_one_ship()
    draw = add_kg(1, -9_000)
    expect broken_rule([lower_total, add_kg(1, -8_999), tick_step, credit_order]) == "barge_adds_up"
    expect broken_rule([lower_total, draw, tick_step]) == "order_gets_what_was_pumped"
    expect broken_rule([lower_total, draw, credit_order]) == "order_gets_what_was_pumped"
    expect broken_rule(["update plan_step set compartment = 2 where number = 2"])
      == "step_is_booked_or_amended"

    expect broken_rule([lower_total, draw, tick_step, credit_order]) is none
    expect broken_rule([tick_step]) == "step_is_booked_or_amended"
  })
}

test "the database lets only a plan's last done step be amended, and keeps what it asked for" {
  with_server(() => {
    load_for_one_ship()
    raise: Sql =
      "update plan_step set kg = kg + 1, compartment_kg = compartment_kg + 1 where number = 1"
    expect broken_rule([raise]) is none

    slips: List<Sql> = [
      "update plan_step set planned_kg = 1 where number = 1",
      "update plan_step set planned_kg = null where number = 1",
      "update plan_step set is_done = false, sulfur_ppm = null, compartment_kg = null, imbalance_kg = null where number = 1",
    ]
    for slip in slips { expect broken_rule([slip]) == "step_is_booked_or_amended" }

    expect finish(1, 2).status() == 200
    expect broken_rule([raise]) == "step_is_booked_or_amended"
    expect broken_rule(["update plan_step set kg = 8999, compartment_kg = 501 where number = 2"])
      == "order_gets_what_was_pumped"
  })
}

test "the database keeps what a step asked for, and keeps a step that's done" {
  with_server(() => {
    load_for_one_ship()
    expect broken_rule(["update plan_step set kg = 1 where number = 1"])
      == "step_is_booked_or_amended"
    expect broken_rule(["delete from plan_step where number = 1"]) == "done_step_is_kept"

    metered: Sql = """
      update plan_step
      set is_done = true, kg = 9001, sulfur_ppm = 900, compartment_kg = 499, imbalance_kg = 0
      where number = 2
      """
    credit: Sql = "update ship_order set delivered_kg = 9001, status = 'delivered'"
    expect broken_rule([metered, credit]) == "step_is_booked_or_amended"
  })
}

test "the database refuses an order that's planned anything but what it's owed" {
  with_server(() => {
    load_for_one_ship()
    slips: List<Sql> = [
      "update ship_order set kg = kg + 1",
      "insert into plan_step (plan_id, number, compartment, batch_id, order_id, kg) values (1, 3, 1, 1, 1, 1)",
      "delete from plan_step where number = 2",
    ]
    for slip in slips {
      expect broken_rule([slip]) == "order_is_planned_what_it_is_owed"
    }
  })
}

test "the database refuses an order that's delivered while it's short by more than its tolerance" {
  with_server(() => {
    load_for_one_ship()
    expect finish(1, 2).status() == 200
    expect broken_rule(["update ship_order set kg = 9300, tolerance_kg = 300"]) is none
    slips: List<Sql> = ["update ship_order set kg = 9301", "update ship_order set status = 'open'"]
    for slip in slips { expect broken_rule([slip]) == "a value is invalid" }
  })
}
