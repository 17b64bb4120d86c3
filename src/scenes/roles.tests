// Who may call each route.
import keys { KeyChecks }
import server/scenarios { anonymous }
import ../main { server_keys, with_server }
import ./calls { admin, hire, with_token }
import ./setups { load_for_one_ship }

with scenarios
with Keys, KeyChecks = server_keys()

test "only the operator hands out tokens, and a new token ends the last one" {
  with_server(() => {
    crew = hire("crew")
    expect crew.post("/accounts/2/token", "").status() == 403
    expect admin().post("/accounts/2/token", "").status() == 201
    expect crew.post("/accounts/2/token", "").status() == 401
  })
}

const writers: List<(Text, Text, Text)> = [
  ("operator", "POST", "/accounts"),
  ("operator", "POST", "/accounts/9/token"),
  ("operator", "POST", "/barges"),
  ("operator", "PUT", "/barges/9/balance-limit"),
  ("terminal", "POST", "/batches"),
  ("terminal", "PUT", "/batches/9/sulfur"),
  ("terminal", "PUT", "/batches/8/incompatible/9"),
  ("terminal", "DELETE", "/batches/8/incompatible/9"),
  ("crew", "POST", "/barges/9/compartments/1/measurements"),
  ("crew", "POST", "/barges/9/compartments/1/cleanings"),
  ("crew", "POST", "/barges/9/transfers"),
  ("crew", "POST", "/plans/9/steps/1/done"),
  ("crew", "PUT", "/plans/9/steps/1/kg"),
  ("scheduler", "POST", "/orders"),
  ("scheduler", "POST", "/orders/9/cancel"),
  ("scheduler", "POST", "/barges/9/plans"),
  ("scheduler", "POST", "/plans/9/cancel"),
]

test "each write is open to its own role and the operator, and to nobody else" {
  with_server(() => {
    for role in ["crew", "terminal", "scheduler", "operator"] {
      client = hire(role)
      for (writer, method, path) in writers {
        is_forbidden = client.call(method, path, "").status() == 403
        expect (role, path, is_forbidden) == (role, path, role != writer and role != "operator")
      }
    }

    for (_, method, path) in writers { expect anonymous().call(method, path, "").status() == 401 }
  })
}

const readable: List<Text> = [
  "/batches",
  "/batches/1",
  "/barges",
  "/barges/1",
  "/barges/1/logbook",
  "/barges/1/outlook?batch_id=1",
  "/barges/1/plans",
  "/orders",
  "/orders/1",
  "/plans/1",
]

test "each read is open to every role, and to nobody without a token that was issued" {
  with_server(() => {
    load_for_one_ship()
    staff = ["crew", "terminal", "scheduler"].map(role => hire(role))
    for path in readable {
      for client in staff { expect (path, client.get(path).status()) == (path, 200) }
      for client in [anonymous(), with_token("stranger", "made up")] {
        expect (path, client.get(path).status()) == (path, 401)
      }
    }
  })
}
