// Crews mend a mistaken measurement by correcting its line in the logbook.
import keys { KeyChecks }
import tasks
import server/scenarios
import ../main { server_keys, with_server }
import ./calls {
  add_barge, add_batch, add_order, admin, ask_plan, finish, latest_line, mark, measure, set_sulfur,
  transfer, wide,
}
import ./checks { expect_refused }
import ./setups { load_one_tank }

with scenarios
with Keys, KeyChecks = server_keys()

test "a dropped digit after loading is corrected, and the trip goes on" {
  with_server(() => {
    petrel = load_one_tank().petrel
    (mistaken_kg, mistaken_ppm) = each((30_000, 2_840), (300, 30_000))
    expect measure(petrel, 1, mistaken_kg).int_at("compartments.0.sulfur_ppm") == mistaken_ppm
    expect admin().get("/plans/1").text_at("status") == "stale"

    corrected = measure(petrel, 1, 300_000, corrects: latest_line(petrel))
    expect corrected.status() == 200 and corrected.int_at("total_kg") == 300_000
    expect corrected.int_at("compartments.0.sulfur_ppm") == 1_094
    expect admin().get("/plans/1").text_at("status") == "open"

    logbook = admin().get("{petrel}/logbook")
    for at, (event, kg) in [("corrected", 300_000), ("measured", mistaken_kg)] {
      expect logbook.text_at("items.{at}.event") == event and logbook.int_at("items.{at}.kg") == kg
    }

    expect finish(1, 2).text_at("status") == "done"
  })
}

test "a correction can be corrected, and a reading that corrects nothing lowers no sulfur" {
  with_server(() => {
    petrel = load_one_tank().petrel
    _ = measure(petrel, 1, 30_000)
    if each(true, false) {
      expect measure(petrel, 1, 300_000, corrects: latest_line(petrel)).status() == 200
      again = measure(petrel, 1, 200_000, corrects: latest_line(petrel))
      expect again.int_at("compartments.0.sulfur_ppm") == 1_191
    } else {
      expect measure(petrel, 1, 300_000).int_at("compartments.0.sulfur_ppm") == 2_840
    }
  })
}

test "a correction that's refused changes nothing" {
  with_server(() => {
    petrel = load_one_tank().petrel
    expect_refused(
      "not_correctable",
      () => measure(petrel, 1, 300_000, corrects: latest_line(petrel)),
    )

    _ = measure(petrel, 1, 30_000)
    mistaken = latest_line(petrel)
    expect measure(petrel, 1, 300_000, corrects: mistaken).status() == 200
    for line in [mistaken, 99, 0, -1, Int.max_value()] {
      expect_refused("not_correctable", () => measure(petrel, 1, 300_000, corrects: line))
    }

    expect_refused(
      "over_capacity",
      () => measure(petrel, 1, 400_001, corrects: latest_line(petrel)),
    )
    expect measure(petrel, 1, 300_000, batch_id: 99, corrects: latest_line(petrel)).status() == 404
    expect measure(petrel, 1, 400_000, corrects: latest_line(petrel)).status() == 200
  })
}

test "a line is corrected only in its own compartment, and until anything else is done there" {
  with_server(() => {
    (petrel, skua) = (add_barge(wide(2)), add_barge(wide(1), "Skua"))
    light = add_batch(:light)
    _ = (measure(skua, 1, 9_000, light), measure(petrel, 2, 9_000, light))
    _ = measure(petrel, 1, 9_000, light)
    line = latest_line(petrel)
    expect_refused("not_correctable", () => measure(petrel, 2, 8_000, corrects: line))
    expect_refused("not_correctable", () => measure(skua, 1, 8_000, corrects: line))

    _ = match each("clean", "pump out", "pump in", "deliver") {
      "clean" => admin().post("{petrel}/compartments/1/cleanings", "")
      "pump out" => transfer(admin(), petrel, 1, 2, 100)
      "pump in" => transfer(admin(), petrel, 2, 1, 100)
      else => {
        id = ask_plan(petrel, [add_order(light, 14_000, 900)]).int_at("id")
        _ = finish(id, 1)
        finish(id, 2)
      }
    }

    for id in line..=latest_line(petrel) {
      expect_refused("not_correctable", () => measure(petrel, 1, 8_000, corrects: id))
    }
  })
}

test "a correction undoes a mistaken name and its trace, but not a rise in sulfur since" {
  with_server(() => {
    petrel = add_barge(wide(1))
    (light, heavy) = (add_batch(:light), add_batch(:heavy))
    _ = (mark(light, heavy), measure(petrel, 1, 300_000, light))
    expect measure(petrel, 1, 2_000, heavy).json_at("compartments.0.is_quarantined") == "true"

    // A rise can't show in fuel that's booked as all sulfur, and it still counts.
    if each(false, true) {
      line = latest_line(petrel)
      expect measure(petrel, 1, 2_000, heavy, sulfur_ppm: 1_000_000, corrects: line).status() == 200
    }

    expect set_sulfur(light, 1_000) == 200
    expect_refused("needs_batch", () => measure(petrel, 1, 300_000, corrects: latest_line(petrel)))
    shown = measure(petrel, 1, 300_000, light, corrects: latest_line(petrel))
    expect shown.int_at("compartments.0.batch_id") == light
    expect shown.json_at("compartments.0.traces") == "[{light}]"
    expect shown.int_at("compartments.0.sulfur_ppm") == 1_000
    expect shown.json_at("compartments.0.is_quarantined") == "false"
  })
}

test "if the mistaken line changed the batch, a correction that finds fuel has to name one" {
  with_server(() => {
    petrel = add_barge(wide(1))
    (light, heavy) = (add_batch(:light), add_batch(:heavy))
    _ = (measure(petrel, 1, 2_000, light), measure(petrel, 1, 30_000, heavy))
    expect_refused("needs_batch", () => measure(petrel, 1, 300_000, corrects: latest_line(petrel)))

    shown = measure(petrel, 1, 300_000, heavy, corrects: latest_line(petrel))
    expect shown.int_at("compartments.0.batch_id") == heavy
    expect shown.int_at("compartments.0.sulfur_ppm") == 30_000
    expect shown.json_at("compartments.0.traces") == "[{light},{heavy}]"

    expect_refused("needs_batch", () => measure(petrel, 1, 1, corrects: latest_line(petrel)))
    expect measure(petrel, 1, 0, corrects: latest_line(petrel)).int_at("compartments.0.batch_id")
      == light
  })
}

test "of two corrections of one line at once, one is refused, and a rise at that time counts" {
  with_server(() => {
    (petrel, light) = (add_barge(wide(1)), add_batch(:light))
    _ = (measure(petrel, 1, 300_000, light), measure(petrel, 1, 30_000))
    line = latest_line(petrel)
    statuses = tasks.map_index(3, i => match i {
      0 => set_sulfur(light, 1_000)
      else => measure(petrel, 1, 100_000 * i, corrects: line).status()
    })

    expect statuses == [200, 200, 409] or statuses == [200, 409, 200]
    shown = admin().get(petrel)
    expect shown.int_at("total_kg") == if statuses[1] == 200 { 100_000 } else { 200_000 }
    expect shown.int_at("compartments.0.sulfur_ppm") == 1_000
  })
}
