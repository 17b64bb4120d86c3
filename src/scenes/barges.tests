// The operator adds barges.
import keys { KeyChecks }
import server/scenarios
import ../main { server_keys, with_server }
import ./calls { Hull, add_barge, admin, hire, post_barge, small }
import ./checks { is_refused }

with scenarios
with Keys, KeyChecks = server_keys()

test "the operator adds a barge, which starts clean and empty, and changes its limit" {
  with_server(() => {
    petrel = add_barge(small(["port", "starboard"]))
    shown = admin().get(petrel)
    expect shown.int_at("total_kg") == 0 and shown.json_at("compartments.1.traces") == "[]"
    expect shown.int_at("compartments.1.number") == 2
    expect shown.text_at("compartments.1.side") == "starboard"
    expect admin().get("/barges").text_at("items.0.name") == "Petrel"

    limit = `{"balance_limit_kg":5000}`
    expect hire("scheduler").put("{petrel}/balance-limit", limit).status() == 403
    expect admin().put("{petrel}/balance-limit", limit).int_at("balance_limit_kg") == 5_000
    expect admin().put("/barges/9/balance-limit", limit).status() == 404
  })
}

test "a barge needs a name of its own, and compartments that a pump can draw from" {
  with_server(() => {
    expect post_barge(small([])).status() == 400
    expect post_barge(small(["aft"])).status() == 400
    expect post_barge(Hull { ..small(["port"]), unpumpable_kg: 100_000 }).status() == 400
    _ = add_barge(small(["center"]))
    expect is_refused(post_barge(small(["port"])), "name_taken")
  })
}
