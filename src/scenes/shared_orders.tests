// An order that one plan left short is planned again on another barge, and the first is amended.
import keys { KeyChecks }
import random { Rng }
import tasks
import server/scenarios
import ../main { server_keys, with_server }
import ./calls {
  add_barge, add_batch, add_order, admin, amend, ask_plan, finish, mark, measure, report, wide,
}
import ./checks {
  amounts_left, expect_aboard, expect_done, expect_listed_as_read, expect_order, expect_refused,
  is_refused, steps_left, steps_of,
}
import ./setups { mistype_the_delivery }

with scenarios
with Keys, KeyChecks = server_keys()

// Plan 1's delivery was reported as 29,770 kg, and plan 2 has the rest of order 1 on another barge.
fn plan_the_rest_elsewhere() {
  mistype_the_delivery()
  expect steps_of(ask_plan(add_barge(wide(1), "Skua"), [1])) == [(1, 270_230), (2, 268_230)]
}

fn expect_order_changed(plan_id: Int, steps_done: Int) {
  shown = admin().get("/plans/{plan_id}")
  expect shown.text_at("status") == "stale" and shown.text_at("hazard") == "order_changed"
  expect shown.int_at("steps.size") == steps_done
  expect is_refused(finish(plan_id, steps_left(plan_id)[0].number), "plan_stale")
}

test "if the order has been planned again, its new plan takes up an amendment" {
  with_server(() => {
    plan_the_rest_elsewhere()
    expect amend(1, 2, 297_700).text_at("status") == "done"
    expect_order(1, "planned", 297_700)
    expect amounts_left(2) == [(1, 270_230), (2, 300)]

    expect report(2, 1, 270_230).text_at("hazard") == "order_changed"
    expect amend(1, 2, 298_000).status() == 200
    expect_order(1, "delivered", 298_000)
    expect admin().get("/plans/2").text_at("status") == "done"
  })
}

test "a plan whose last step another's amendment drops is done, and takes no report" {
  with_server(() => {
    plan_the_rest_elsewhere()
    expect report(2, 1, 270_230).status() == 200 and amend(1, 2, 298_000).status() == 200
    expect admin().get("/plans/2").text_at("status") == "done"
    expect_refused("plan_not_open", () => report(2, 2, 268_230))
    expect_order(1, "delivered", 298_000)
  })
}

test "a plan that loses one order to another's amendment goes on for its other order" {
  with_server(() => {
    mistype_the_delivery()
    (skua, other) = (add_barge(wide(1), "Skua"), add_order(1, 50_000, 5_000))
    expect steps_of(ask_plan(skua, [1, other])) == [(1, 320_230), (2, 268_230), (3, 50_000)]
    expect report(2, 1, 320_230).status() == 200 and amend(1, 2, 298_000).status() == 200
    expect_order_changed(2, 1)
    expect_order(1, "delivered", 298_000)
    expect_order(other, "planned", 0)

    expect_refused("not_next_step", () => report(2, 2, 268_230))
    reported = report(2, 3, 50_000)
    expect_done(reported, 1, 50_000, 50_000, [])
    expect reported.text_at("status") == "done"
    expect_order(other, "delivered", 50_000)
    expect admin().get(skua).int_at("total_kg") == 270_230
  })
}

test "a plan whose steps another's amendment changed is stale, even once that's amended back" {
  with_server(() => {
    plan_the_rest_elsewhere()
    expect amend(1, 2, 29_770).status() == 200
    expect admin().get("/plans/2").text_at("status") == "open"

    for kg in [297_700, 29_770, 297_700] {
      expect amend(1, 2, kg).status() == 200
      expect_order_changed(2, 0)
    }

    expect admin().post("/plans/2/cancel", "").text_at("status") == "canceled"
    expect_order(1, "delivered", 297_700)
  })
}

test "a step that an amendment changed while it was pumped is only booked with its reading" {
  with_server(() => {
    plan_the_rest_elsewhere()
    _ = (finish(2, 1), amend(1, 2, 297_700))
    expect_order_changed(2, 1)

    reported = report(2, 2, 268_230)
    expect_done(reported, 1, 268_230, 300, ["wrong_amount"])
    expect reported.text_at("status") == "done" and not reported.contains("hazard")
    expect_order(1, "delivered", 565_930)
  })
}

test "a report with no reading that races another plan's amendment is booked as shown, or refused" {
  with_server(() => {
    plan_the_rest_elsewhere()
    _ = finish(2, 1)
    amends = each(0, 1)  // Which caller amends.
    replies = tasks.map_index(2, i => if i == amends { amend(1, 2, 297_700) } else { finish(2, 2) })
    expect replies[amends].status() == 200
    if is_refused(replies[1 - amends], "plan_stale") {
      expect_order(1, "planned", 297_700)
    } else {
      expect_order(1, "delivered", 565_930)
    }
  })
}

test "a plan that's left to load for nobody is stale, and its load can still be reported" {
  with_server(() => {
    plan_the_rest_elsewhere()
    expect amend(1, 2, 298_000).status() == 200
    expect_order(1, "delivered", 298_000)
    shown = admin().get("/plans/2")
    expect shown.text_at("status") == "stale" and shown.text_at("hazard") == "order_changed"
    expect is_refused(finish(2, 1), "plan_stale")

    if each(true, false) {
      expect admin().post("/plans/2/cancel", "").text_at("status") == "canceled"
    } else {
      // The load's batch is neither aboard nor ordered, and its marks still count.
      _ = (measure("/barges/2", 1, 0, batch_id: 2), mark(1, 2))
      reported = report(2, 1, 5_000)
      expect reported.text_at("status") == "done" and reported.int_at("steps.0.sulfur_ppm") == 900
      expect_done(reported, 0, 5_000, 270_230, ["incompatible"])
    }

    expect_order(1, "delivered", 298_000)
  })
}

test "an order that's made up on another plan still goes by both steps' latest amounts" {
  with_server(() => {
    plan_the_rest_elsewhere()
    _ = (finish(2, 1), finish(2, 2))
    expect_done(amend(1, 2, 297_700), 1, 297_700, 298_000, [])
    expect_order(1, "delivered", 565_930)
    expect amend(2, 2, 1).status() == 200
    expect_order(1, "delivered", 297_701)
  })
}

test "an amendment and another barge's report for the same order at once both count" {
  with_server(() => {
    plan_the_rest_elsewhere()
    _ = finish(2, 1)
    statuses = tasks.map_index(
      2,
      i => (if i == 0 { amend(1, 2, 297_000) } else { report(2, 2, 900) }).status(),
    )
    expect statuses == [200, 200]
    expect_order(1, "delivered", 297_900)
    expect_aboard(3_600, 1_094)
  })
}

// ## At random

// Three barges take turns at two orders, and their crews report too little and amend it.
type Fleet {
  rng: Rng,
  barge_ids: Map<Int, Int> = Map(),  // By plan.
  changed: Set<Int> = Set(),  // The plans whose steps were changed by a call that wasn't theirs.
  outcomes: Set<Text> = Set(),
}

fn Fleet.plan(edit self) {
  open = admin().get("/orders?status=open")
  var ids = List.filled_by(min(open.int_at("items.size"), 2), at => open.int_at("items.{at}.id"))
  if ids.is_empty() {
    ids = [1, 1].map(batch_id => add_order(batch_id, 40_000, 5_000))
  }

  barge_id = @rng.between(1, 3)
  reply = ask_plan("/barges/{barge_id}", ids)
  if reply.status() == 201 { @barge_ids[reply.int_at("id")] = barge_id }
}

fn Fleet.act(edit self) {
  if @barge_ids.is_empty() or @rng.chance(0.2) { return @plan() }
  id = max(@barge_ids.size - @rng.below(3), 1)
  before = @barge_ids.keys().map(plan_id => (plan_id, amounts_left(plan_id)))
  kg = [1_000, 1_000, 5_000, 40_000][@rng.below(4)]
  if @rng.chance(0.05) {
    _ = admin().post("/plans/{id}/cancel", "")
  } else if @rng.chance(0.5) and steps_left(id).first() is some(step) {
    _ = report(id, step.number, if step.order_id is none { step.kg } else { kg })
  } else if steps_of(admin().get("/plans/{id}")).last() is some((number, _)) {
    _ = amend(id, steps_left(id).first().map(step => step.number - 1) else number, kg)
  }

  for (plan_id, amounts) in before {
    if plan_id != id and amounts_left(plan_id) != amounts { @changed.add(plan_id) }
  }
}

fn Fleet.check_plans(edit self) {
  for id in @barge_ids.keys().last_items(4) {
    shown = admin().get("/plans/{id}")
    status = shown.text_at("status")
    @outcomes.add(if @changed.has(id) { "changed and {status}" } else { copy status })
    if @changed.has(id) and status != "done" and status != "canceled" {
      expect_order_changed(id, shown.body.count(`"is_done":true`))
    } else {
      expect not shown.contains("order_changed")
    }
  }

  expect_listed_as_read("/barges/{@rng.between(1, 3)}")
}

test "a plan offers no step once anything but its own crew has changed one, and only then" {
  set_time_limit(5m)
  var outcomes = Set<Text>()
  for seed in 0..2 {
    with_server(() => {
      var barges = Fleet { rng: random.new(seed) }
      _ = add_batch(:light)
      for name in ["Petrel", "Skua", "Fulmar"] { _ = add_barge(wide(2), name) }
      for _ in 0..120 {
        barges.act()
        barges.check_plans()
      }

      outcomes.add_all(barges.outcomes)
    })
  }

  expect outcomes.keys().sorted() == [
    "canceled",
    "changed and canceled",
    "changed and done",
    "changed and stale",
    "done",
    "open",
    "stale",
  ]
}
