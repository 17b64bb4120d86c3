// The server starts on rows that an older build left, and carries on from them.
import keys { KeyChecks }
import sql
import server/scenarios
import server/test_db
import ../main { server_keys, with_upgrade }
import ./calls { admin, amend, finish, measure, only_barge }
import ./checks { expect_done, expect_order, expect_refused }

with scenarios
with Keys, KeyChecks = server_keys()

// The first of a plan's two steps was done by a build that had none of these rules.
const rows_from_before: Sql = """
  insert into batch (name, sulfur_ppm) values ('light', 900);
  insert into barge (name, balance_limit_kg) values ('Petrel', 20000);
  insert into compartment values (1, 1, 'center', 100000, 500, 5500, 4950000, 1, array[1]);
  insert into ship_order (ship, batch_id, kg, max_sulfur_ppm, delivered_kg, status)
    values ('MV Tern', 1, 9000, 1000, 4000, 'planned');
  insert into plan (barge_id) values (1);
  insert into plan_step values
    (1, 1, 1, 1, 1, 4000, true, 900, 5500, 0), (1, 2, 1, 1, 1, 5000, false, null, null, null)
  """

test "a plan that was begun before these rules can be finished under them" {
  with_upgrade(:before_record_foreign_fuel, rows_from_before, () => {
    finished = finish(1, 2)
    expect finished.text_at("status") == "done"
    expect_done(finished, 0, 4_000, 4_000, [])
    expect admin().get("/orders/1").text_at("status") == "delivered"
    expect admin().get("/barges/1").int_at("total_kg") == 500
  })
}

// 69 t was measured, of which 49 t is another batch, by a build that had no corrections.
const measured_before: Sql = """
  insert into batch (name, sulfur_ppm) values ('light', 900), ('blend', 4000);
  with added as (insert into barge (name, balance_limit_kg, total_kg) values ('Petrel', 20000, 69000))
  insert into compartment values (1, 1, 'center', 400000, 2000, 69000, 214000000, 1, array[1, 2], 49000);
  insert into logbook (barge_id, compartment, event, kg, sulfur_ppm, account_id)
    values (1, 1, 'measured', 69000, 3102, 1)
  """

test "an older build's measurement can't be corrected, and its mix is kept" {
  with_upgrade(:before_record_foreign_share, measured_before, () => {
    expect_refused("not_correctable", () => measure(only_barge, 1, 60_000, corrects: 1))
    expect measure(only_barge, 1, 1).status() == 200
    expect measure(only_barge, 1, 138_000, corrects: 2).status() == 200
    expect test_db.rows("select foreign_kg from compartment") == [[some("98000")]]
  })
}

// A step that a build with no amendments did, which was its compartment's latest line.
const reported_before: Sql = """
  insert into batch (name, sulfur_ppm) values ('light', 900);
  with added as (insert into barge (name, balance_limit_kg, total_kg) values ('Petrel', 20000, 5500))
  insert into compartment values (1, 1, 'center', 100000, 500, 5500, 4950000, 1, array[1]);
  insert into logbook (barge_id, compartment, event, kg, sulfur_ppm, account_id)
    values (1, 1, 'delivered', 5500, 900, 1);
  insert into plan (barge_id) values (1);
  with added as (
    insert into ship_order (ship, batch_id, kg, max_sulfur_ppm, delivered_kg, status)
    values ('MV Tern', 1, 9000, 1000, 4000, 'planned'))
  insert into plan_step values
    (1, 1, 1, 1, 1, 4000, true, 900, 5500, 0, 4100), (1, 2, 1, 1, 1, 5000, false, null, null, null, null)
  """

test "a step that an older build booked can't be amended, but its plan's next step can" {
  with_upgrade(:before_record_reported_step, reported_before, () => {
    expect_refused("not_correctable", () => amend(1, 1, 4_100))
    expect finish(1, 2).status() == 200
    expect_done(amend(1, 2, 4_900), 1, 4_900, 5_000, [])
    expect_order(1, "open", 8_900)
  })
}

// A build that kept no intakes booked 50 t of light fuel on 2 t of heavy, in each compartment. Then
// it measured 2 as it was booked, and reported the last 20 t of 3's load.
const loaded_before: Sql = """
  insert into batch (name, sulfur_ppm) values ('light', 900), ('heavy', 30000);
  with added as (insert into barge (name, balance_limit_kg, total_kg) values ('Petrel', 20000, 156000))
  insert into compartment
    select 1, number, 'center', 400000, 2000, 52000, 105000000, 1, array[1, 2], 2000, 50000
    from generate_series(1, 3) number;
  insert into logbook (barge_id, compartment, event, kg, sulfur_ppm, account_id)
    values (1, 2, 'measured', 52000, 2020, 1);
  insert into plan (barge_id, status) values (1, 'canceled');
  insert into plan_step values (1, 1, 3, 1, null, 20000, true, 2020, 52000, 0, 20000);
  update compartment set unmeasured = '\{"kg":52000,"sulfur_mg":105000000,"batch_id":1,
    "foreign_kg":2000,"loaded_kg":50000,"traces":[1,2]}' where number = 2;
  update compartment set reported = '\{"plan_id":1,"number":1,"snapshot":\{
    "job":\{"load":\{"id":1,"sulfur_ppm":900}},
    "fuel":\{"kg":32000,"sulfur_mg":87000000,"batch_id":1,"foreign_kg":2000,"loaded_kg":30000,"traces":[1,2]},
    "levels_kg":[52000,52000,32000],"balance_limit_kg":20000,"marks":[]}}' where number = 3
  """

test "a load that an older build booked can still turn out short, or be corrected or amended" {
  with_upgrade(:before_record_intakes, loaded_before, () => {
    expect measure(only_barge, 2, 7_000, corrects: 1).status() == 200
      and amend(1, 1, 1_000).status() == 200
    for at in 0..3 {
      expect measure(only_barge, at + 1, 7_000).int_at("compartments.{at}.sulfur_ppm") == 9_215
    }
  })
}
