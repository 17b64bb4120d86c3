#!/usr/bin/env python3
"""Runs the built server on the largest barge, trip and pumping sequence that it takes, and replays
each plan in exact fractions."""
import json, os, secrets, subprocess, time, urllib.error, urllib.request
from fractions import Fraction

TOKEN = secrets.token_hex(16)
SIGN = {"port": -1, "center": 0, "starboard": 1}


def call(method, path, body=None, status=None):
    request = urllib.request.Request(
        os.environ["URL"] + path,
        method=method,
        data=None if body is None else json.dumps(body).encode(),
        headers={"authorization": f"Bearer {TOKEN}", "content-type": "application/json"},
    )
    try:
        reply = urllib.request.urlopen(request, timeout=60)
    except urllib.error.HTTPError as refusal:
        reply = refusal
    text = reply.read()
    assert reply.status == status if status else reply.status < 300, (path, reply.status, text)
    return json.loads(text) if text else None


def timed(label, *request, **options):
    start = time.monotonic()
    reply = call(*request, **options)
    print(f"{label}: {time.monotonic() - start:.2f} s")
    return reply


def wait_until_up():
    for _ in range(600):
        try:
            return urllib.request.urlopen(os.environ["URL"] + "/healthz", timeout=5)
        except OSError:
            time.sleep(0.1)
    raise SystemExit("the server didn't start")


def add_batch(name, ppm):
    return call("POST", "/batches", {"name": name, "sulfur_ppm": ppm})


def add_barge(name, limit, capacities):
    compartments = [
        {"side": ["port", "starboard"][at % 2], "capacity_kg": kg, "unpumpable_kg": 500}
        for at, kg in enumerate(capacities)
    ]
    body = {"name": name, "balance_limit_kg": limit, "compartments": compartments}
    return f"/barges/{call('POST', '/barges', body)['id']}"


def add_order(batch, kg, limit):
    body = {"ship": "MV Tern", "batch_id": batch["id"], "kg": kg, "max_sulfur_ppm": limit}
    return call("POST", "/orders", body)


def replay(barge, plan, batches, orders, marks):
    tanks = {tank["number"]: dict(tank, traces=set(tank["traces"])) for tank in barge["compartments"]}
    ppm = {batch["id"]: batch["sulfur_ppm"] for batch in batches}
    limits = {order["id"]: order["max_sulfur_ppm"] for order in orders}
    owed = {order["id"]: order["kg"] for order in orders}
    for step in plan["steps"]:
        tank, kg = tanks[step["compartment"]], step["kg"]
        if step["action"] == "load":
            sulfur = tank["sulfur_ppm"] * tank["kg"] + ppm[step["batch_id"]] * kg
            tank["kg"] += kg
            tank["sulfur_ppm"] = Fraction(sulfur) / tank["kg"]
            tank["traces"].add(step["batch_id"])
            assert tank["kg"] <= tank["capacity_kg"], step
        else:
            tank["kg"] -= kg
            owed[step["order_id"]] -= kg
            assert tank["kg"] >= tank["unpumpable_kg"], step
            assert tank["sulfur_ppm"] <= step["sulfur_ppm"] <= limits[step["order_id"]], step
        assert not any(mark <= tank["traces"] for mark in marks), step
        imbalance = sum(SIGN[each["side"]] * each["kg"] for each in tanks.values())
        assert imbalance == step["imbalance_kg"] and abs(imbalance) <= barge["balance_limit_kg"], step
    assert not any(owed.values()), owed


def expect_margin(barge, plan, margin):
    imbalance, limit = barge["imbalance_kg"], barge["balance_limit_kg"] - margin
    for step in plan["steps"]:
        assert min(imbalance, -limit) <= step["imbalance_kg"] <= max(imbalance, limit), step
        imbalance = step["imbalance_kg"]
    for load in plan["loads"]:
        tank = barge["compartments"][load["compartment"] - 1]
        levels = [step["compartment_kg"] for step in plan["steps"] if step["compartment"] == tank["number"]]
        assert max(levels) <= tank["capacity_kg"] - margin and levels[-1] >= tank["unpumpable_kg"] + margin, load


def busiest_trip():
    """40 compartments and 50 orders of five batches, which take over three quarters of the room."""
    batches = [add_batch(f"batch {ppm}", ppm) for ppm in [10, 900, 4_000, 4_800, 30_000]]
    marks = [{batches[a]["id"], batches[b]["id"]} for a, b in [(2, 3), (3, 4)]]
    for first, second in marks:
        call("PUT", f"/batches/{first}/incompatible/{second}")

    path = add_barge("Petrel", 60_000, [200_000 + 5_000 * (at // 2) for at in range(40)])
    for number in range(1, 41):
        leftover = {"kg": 400 + 7 * number, "batch_id": batches[number % 5]["id"]}
        barge = call("POST", f"{path}/compartments/{number}/measurements", leftover)

    orders = [add_order(batches[n % 5], 90_000 + 2_711 * n, batches[n % 5]["sulfur_ppm"] + 150) for n in range(50)]
    ids = [order["id"] for order in orders]

    # Each batch would fit by itself, so this one takes the whole search.
    extra = add_order(batches[1], 3_000_000, 5_000)
    refusal = timed("a search that fails", "POST", f"{path}/plans", {"order_ids": ids[1:] + [extra["id"]]}, status=409)
    assert refusal["code"] == "no_plan_found", refusal
    call("POST", f"{path}/plans", {"order_ids": ids + [extra["id"]]}, status=400)

    # With a cargo to spare in compartments 1 and 2, it takes the whole search twice.
    for number in [1, 2]:
        call("POST", f"{path}/compartments/{number}/measurements", {"kg": 30_000})
    refusal = timed("two searches that fail", "POST", f"{path}/plans", {"order_ids": ids[1:] + [extra["id"]]}, status=409)
    assert refusal["code"] == "no_plan_found", refusal
    plan = timed("a plan beside a cargo", "POST", f"{path}/plans", {"order_ids": ids})
    assert all(load["batch_id"] == batches[load["compartment"]]["id"] for load in plan["loads"] if load["compartment"] <= 2)
    call("POST", f"/plans/{plan['id']}/cancel")
    for number in [1, 2]:
        barge = call("POST", f"{path}/compartments/{number}/measurements", {"kg": 400 + 7 * number})

    plan = timed("a plan with a margin", "POST", f"{path}/plans", {"order_ids": ids, "margin_kg": 5_000})
    replay(barge, plan, batches, orders, marks)
    expect_margin(barge, plan, 5_000)
    call("POST", f"/plans/{plan['id']}/cancel")

    plan = timed("the busiest plan", "POST", f"{path}/plans", {"order_ids": ids})
    replay(barge, plan, batches, orders, marks)
    for step in plan["steps"]:
        after = call("POST", f"/plans/{plan['id']}/steps/{step['number']}/done")
    assert after["status"] == "done"
    assert after["steps"] == [dict(step, is_done=True, planned_kg=step["kg"], breaches=[]) for step in plan["steps"]]
    assert len(call("GET", "/orders?status=delivered&limit=100")["items"]) == 50


def longest_sequence():
    """The largest amounts, in nearly the most steps, after hundreds of batches with no cleaning."""
    path = add_barge("Skua", 50_200, [100_000_000] * 2)
    history = [add_batch(f"old {n}", 1_000_000) for n in range(300)]
    for at, batch in enumerate(history):
        leftover = {"kg": 500, "batch_id": batch["id"]}
        barge = call("POST", f"{path}/compartments/{at % 2 + 1}/measurements", leftover)
        if at > 0:
            call("PUT", f"/batches/{batch['id']}/incompatible/{history[at - 1]['id']}")

    # The largest reading, a rise while it stands, and its correction.
    measurements = f"{path}/compartments/1/measurements"
    timed("a mistaken reading", "POST", measurements, {"kg": 100_000_000, "batch_id": history[1]["id"]})
    for ppm in [0, 1_000_000]:
        timed("a batch's new sulfur", "PUT", f"/batches/{history[0]['id']}/sulfur", {"sulfur_ppm": ppm})
    line = call("GET", f"{path}/logbook")["items"][0]
    correction = {"kg": 500, "corrects": line["id"]}
    assert call("POST", measurements, correction, status=409)["code"] == "needs_batch"
    assert timed("its correction", "POST", measurements, dict(correction, batch_id=history[-2]["id"])) == barge

    batch = add_batch("new", 999_999)
    order = add_order(batch, 100_000_000, 1_000_000)
    plan = timed("the longest plan", "POST", f"{path}/plans", {"order_ids": [order["id"]]})
    assert 1_990 <= len(plan["steps"]) <= 2_000, len(plan["steps"])
    replay(barge, plan, [batch], [order], [])
    assert timed("reading it", "GET", f"/plans/{plan['id']}") == plan
    assert timed("listing it", "GET", f"{path}/plans")["items"][0]["status"] == "open"
    assert timed("one step", "POST", f"/plans/{plan['id']}/steps/1/done")["status"] == "open"

    amend, first = f"/plans/{plan['id']}/steps/1/kg", plan["steps"][0]
    assert timed("the largest load", "PUT", amend, {"kg": 100_000_000 - 500})["status"] == "stale"
    after = timed("amending it back", "PUT", amend, {"kg": first["kg"]})
    assert after["steps"] == [dict(first, is_done=True, planned_kg=first["kg"], breaches=[])] + plan["steps"][1:]


def largest_reading(name, is_amended):
    """One reading or amendment drops nearly the most steps, and takes its order past the largest amount."""
    path, batch = add_barge(name, 25_200, [100_000_000] * 2), add_batch(f"plenty for {name}", 900)
    for number in [1, 2]:
        call("POST", f"{path}/compartments/{number}/measurements", {"kg": 100_000_000, "batch_id": batch["id"]})
    order = add_order(batch, 100_000_000, 900)
    plan = call("POST", f"{path}/plans", {"order_ids": [order["id"]], "margin_kg": 100})
    assert 1_990 <= len(plan["steps"]) <= 2_000, len(plan["steps"])

    steps = f"/plans/{plan['id']}/steps"
    first = plan["steps"][0]["kg"] - 100
    after = timed("a short reading", "POST", f"{steps}/1/done", {"kg": first})
    assert after["steps"][-1]["kg"] == plan["steps"][-1]["kg"] + 100
    if is_amended:
        call("POST", f"{steps}/2/done", {"kg": 1})
        after = timed("the largest amendment", "PUT", f"{steps}/2/kg", {"kg": 100_000_000})
    else:
        after = timed("the largest reading", "POST", f"{steps}/2/done", {"kg": 100_000_000})
    assert after["status"] == "done" and len(after["steps"]) == 2
    assert after["steps"][1]["breaches"] == ["below_reach", "out_of_balance", "wrong_amount"]
    assert call("GET", f"/orders/{order['id']}")["delivered_kg"] == 100_000_000 + first


def most_intakes():
    """A thousand transfers of two batches by turns, then nearly the most steps, and none of it came."""
    path = add_barge("Shearwater", 50_200, [100_000_000, 100_000_000, 2_000, 2_000])
    batches = [add_batch(f"taken {ppm}", ppm) for ppm in [30_000, 4_000, 900]]
    for number, batch, kg in [(1, batches[0], 2_000), (3, batches[1], 2_000), (4, batches[2], 2_000)]:
        call("POST", f"{path}/compartments/{number}/measurements", {"kg": kg, "batch_id": batch["id"]})
    for n in range(1_000):
        call("POST", f"{path}/transfers", {"from": 3 + n % 2, "to": 1, "kg": 1})

    order = add_order(batches[2], 99_000_000, 1_000)
    plan = timed("a long plan on many intakes", "POST", f"{path}/plans", {"order_ids": [order["id"]]})
    assert len(plan["steps"]) > 1_900, len(plan["steps"])
    for number in [1, 2, 3]:
        timed("one of its steps", "POST", f"/plans/{plan['id']}/steps/{number}/done")
    timed("a rise in every intake", "PUT", f"/batches/{batches[0]['id']}/sulfur", {"sulfur_ppm": 31_000})
    barge = timed("the largest shortfall", "POST", f"{path}/compartments/1/measurements", {"kg": 2_000})
    assert barge["compartments"][0]["sulfur_ppm"] == 31_000, barge


with open("server.log", "w") as log:
    server = subprocess.Popen([os.environ["PROGRAM"]], env={**os.environ, "ADMIN_TOKEN": TOKEN}, stderr=log)
try:
    wait_until_up()
    busiest_trip()
    longest_sequence()
    largest_reading("Fulmar", is_amended=False)
    largest_reading("Gannet", is_amended=True)
    most_intakes()
finally:
    server.terminate()
    server.wait()
