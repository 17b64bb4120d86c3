// What an account, a batch, a barge or a ship may be called.
import json
import keys { KeyChecks }
import server/scenarios
import ../main { server_keys, with_server }
import ./calls { add_batch, admin, order_body, post_barge, wide }

with scenarios
with Keys, KeyChecks = server_keys()

test "a name has 1 to 100 characters, however many bytes those take" {
  with_server(() => {
    light = add_batch(:light)
    for (size, status) in [(0, 400), (100, 201), (101, 400)] {
      name = "é".repeat(size)
      account = json.object().put("name", name).put("role", "crew").finish()
      batch = json.object().put("name", name).put("sulfur_ppm", 900).finish()
      expect admin().post("/accounts", account).status() == status
      expect admin().post("/batches", batch).status() == status
      expect post_barge(wide(1), name).status() == status
      expect admin().post("/orders", order_body(light, 1, 900, ship: name)).status() == status
    }
  })
}
