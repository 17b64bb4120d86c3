// Crews move fuel between compartments.
import keys { KeyChecks }
import tasks
import server/scenarios { Reply }
import ../main { server_keys, with_server }
import ./calls {
  add_barge, add_batch, add_grades, admin, hire, mark, measure, set_sulfur, small, transfer, wide,
}
import ./checks { expect_refused }

with scenarios
with Keys, KeyChecks = server_keys()

test "a transfer keeps the total, and one that's refused changes nothing" {
  with_server(() => {
    (crew, petrel) = (hire("crew"), add_barge(small(["center", "port", "starboard"])))
    (heavy, blend) = (add_batch(:heavy), add_batch(:blend))
    _ = (mark(heavy, blend), measure(petrel, 1, 50_000, heavy), measure(petrel, 3, 0, blend))

    before = crew.get(petrel).body
    expect_refused("incompatible", () => transfer(crew, petrel, 1, 3, 1_000))
    expect_refused("below_reach", () => transfer(crew, petrel, 1, 2, 49_501))
    expect_refused("out_of_balance", () => transfer(crew, petrel, 1, 2, 20_001))
    expect transfer(crew, petrel, 1, 1, 1_000).status() == 400
    expect transfer(crew, petrel, 1, 2, 0).status() == 400
    expect transfer(crew, petrel, 0, 2, 1_000).status() == 404
    expect transfer(hire("scheduler"), petrel, 1, 2, 1_000).status() == 403
    expect crew.get(petrel).body == before

    after = transfer(crew, petrel, 1, 2, 20_000)
    expect after.int_at("total_kg") == 50_000 and after.int_at("compartments.1.kg") == 20_000
    expect after.int_at("compartments.1.sulfur_ppm") == 30_000
  })
}

// Each line's event, compartment, kilograms and sulfur.
fn lines_of(page: Reply) -> List<(Text, Int, Int, Int)> {
  List.filled_by(
    page.int_at("items.size"),
    at => (
      page.text_at("items.{at}.event"),
      page.int_at("items.{at}.compartment"),
      page.int_at("items.{at}.kg"),
      page.int_at("items.{at}.sulfur_ppm"),
    ),
  )
}

test "the logbook has a line for each end of a transfer, and is read latest first" {
  with_server(() => {
    (petrel, grades) = (add_barge(wide(2)), add_grades())
    _ = (measure(petrel, 1, 2_000, grades.heavy), measure(petrel, 2, 200_000, grades.light))
    expect transfer(admin(), petrel, 2, 1, 98_000).status() == 200

    first = admin().get("{petrel}/logbook?limit=2")
    expect lines_of(first)
      == [("transferred_in", 1, 100_000, 1_482), ("transferred_out", 2, 102_000, 900)]
    second = admin().get("{petrel}/logbook?limit=2&after={first.text_at("next")}")
    expect lines_of(second) == [("measured", 2, 200_000, 900), ("measured", 1, 2_000, 30_000)]
  })
}

test "of two transfers at once that would mix incompatible batches, one is refused" {
  with_server(() => {
    petrel = add_barge(small(["center", "center", "center"]))
    (heavy, blend) = (add_batch(:heavy), add_batch(:blend))
    _ = (mark(heavy, blend), measure(petrel, 1, 9_000, heavy), measure(petrel, 2, 9_000, blend))

    statuses = tasks.map_index(2, i => transfer(admin(), petrel, i + 1, 3, 4_000).status())
    expect statuses.sorted() == [200, 409]
    shown = admin().get(petrel)
    expect shown.int_at("total_kg") == 18_000 and shown.int_at("compartments.2.traces.size") == 1
  })
}

test "transfers both ways, a measurement and a batch's new sulfur at once all count" {
  with_server(() => {
    (petrel, light) = (add_barge(small(["center", "center", "center"])), add_batch(:light))
    for number in [1, 2] { _ = measure(petrel, number, 9_000, light) }
    statuses = tasks.map_index(4, i => match i {
      0 => transfer(admin(), petrel, 1, 2, 1_000).status()
      1 => transfer(admin(), petrel, 2, 1, 300).status()
      2 => measure(petrel, 3, 700, light).status()
      else => set_sulfur(light, 1_000)
    })

    expect statuses == [200, 200, 200, 200]
    shown = admin().get(petrel)
    for at, kg in [8_300, 9_700, 700] {
      expect shown.int_at("compartments.{at}.kg") == kg
      expect shown.int_at("compartments.{at}.sulfur_ppm") == 1_000
    }
  })
}

test "a retry doesn't transfer twice, even if a reply is lost" {
  with_server(() => {
    petrel = add_barge(small(["center", "center"]))
    _ = measure(petrel, 1, 9_000, add_batch(:light))
    client = admin().with_header("idempotency-key", "k")
    _ = simulate(only: [:lost_reply], () => transfer(client, petrel, 1, 2, 1_000))
    expect transfer(client, petrel, 1, 2, 1_000).status() == 200
    shown = admin().get(petrel)
    expect shown.int_at("compartments.0.kg") == 8_000 and shown.int_at("total_kg") == 9_000
  })
}
