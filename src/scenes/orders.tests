// Schedulers enter and cancel orders.
import keys { KeyChecks }
import server/scenarios
import ../main { server_keys, with_server }
import ./calls { add_batch, add_order, admin, hire, order_body }
import ./checks { is_refused }

with scenarios
with Keys, KeyChecks = server_keys()

test "schedulers enter orders, and cancel the open ones" {
  with_server(() => {
    (scheduler, light) = (hire("scheduler"), add_batch(:light))
    expect hire("crew").post("/orders", order_body(light, 40_000, 1_000)).status() == 403
    expect scheduler.post("/orders", order_body(99, 40_000, 1_000)).status() == 404
    expect scheduler.post("/orders", order_body(light, 0, 1_000)).status() == 400

    id = scheduler.post("/orders", order_body(light, 40_000, 1_000)).int_at("id")
    kept = add_order(light, 5_000, 1_000)
    expect scheduler.post("/orders/{id}/cancel", "").text_at("status") == "canceled"
    expect is_refused(scheduler.post("/orders/{id}/cancel", ""), "order_not_open")
    expect scheduler.get("/orders/{id}").text_at("status") == "canceled"

    still_open = scheduler.get("/orders?status=open")
    expect still_open.int_at("items.size") == 1 and still_open.int_at("items.0.id") == kept
  })
}

test "an order's tolerance is 0 unless it's given, and is less than the order" {
  with_server(() => {
    light = add_batch(:light)
    plain = `{"ship":"MV Tern","batch_id":1,"kg":500,"max_sulfur_ppm":1000}`
    expect admin().post("/orders", plain).int_at("tolerance_kg") == 0
    expect admin().get("/orders/{add_order(light, 500, 1_000, 499)}").int_at("tolerance_kg") == 499
    for tolerance_kg in [-1, 500, Int.max_value()] {
      expect admin().post("/orders", order_body(light, 500, 1_000, tolerance_kg)).status() == 400
    }
  })
}
