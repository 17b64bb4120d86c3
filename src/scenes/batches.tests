// Terminal staff enter batches, mark the pairs that mustn't mix, and change a batch's sulfur.
import keys { KeyChecks }
import server/scenarios { anonymous }
import ../main { server_keys, with_server }
import ./calls { add_barge, add_batch, admin, hire, mark, measure, set_sulfur, small }
import ./checks { is_refused }

with scenarios
with Keys, KeyChecks = server_keys()

test "terminal staff enter a batch once" {
  with_server(() => {
    (terminal, body) = (hire("terminal"), `{"name":"MGO 1","sulfur_ppm":900}`)
    expect anonymous().post("/batches", body).status() == 401
    expect hire("scheduler").post("/batches", body).status() == 403
    expect terminal.post("/batches", body).int_at("sulfur_ppm") == 900
    expect is_refused(terminal.post("/batches", body), "name_taken")
    expect terminal.post("/batches", `{"name":"MGO 2","sulfur_ppm":-1}`).status() == 400
  })
}

test "a mark goes both ways, until it's taken back" {
  with_server(() => {
    (heavy, blend) = (add_batch(:heavy), add_batch(:blend))
    expect admin().get("/batches").int_at("items.size") == 2
    expect mark(blend, heavy) == 204 and mark(heavy, blend) == 204
    expect mark(heavy, heavy) == 400 and mark(heavy, 99) == 404
    expect admin().get("/batches/{heavy}").json_at("incompatible_with") == "[{blend}]"
    expect admin().get("/batches/{blend}").json_at("incompatible_with") == "[{heavy}]"

    expect hire("crew").delete("/batches/{blend}/incompatible/{heavy}").status() == 403
    expect hire("terminal").delete("/batches/{blend}/incompatible/{heavy}").status() == 204
    expect admin().get("/batches/{heavy}").json_at("incompatible_with") == "[]"
  })
}

test "a mark on batches that have already met quarantines their compartment" {
  with_server(() => {
    petrel = add_barge(small(["center"]))
    (heavy, blend) = (add_batch(:heavy), add_batch(:blend))
    _ = measure(petrel, 1, 500, heavy)
    expect measure(petrel, 1, 900, blend).json_at("compartments.0.is_quarantined") == "false"
    expect mark(heavy, blend) == 204
    expect admin().get(petrel).json_at("compartments.0.is_quarantined") == "true"
  })
}

test "a batch that turns out to have more sulfur raises the compartments that hold it" {
  with_server(() => {
    petrel = add_barge(small(["port", "starboard"]))
    (light, blend) = (add_batch(:light), add_batch(:blend))
    _ = (measure(petrel, 1, 700, light), measure(petrel, 2, 700, blend))

    for sulfur_ppm in [1_200, 1_000] {
      expect set_sulfur(light, sulfur_ppm) == 200
      expect admin().get("/batches/{light}").int_at("sulfur_ppm") == sulfur_ppm
      shown = admin().get(petrel)
      expect shown.int_at("compartments.0.sulfur_ppm") == 1_200
      expect shown.int_at("compartments.1.sulfur_ppm") == 4_000
    }
  })
}

test "a batch's new sulfur reaches every barge, and fuel that goes by another batch" {
  with_server(() => {
    (petrel, skua) = (add_barge(small(["center"])), add_barge(small(["center", "center"]), "Skua"))
    (light, blend) = (add_batch(:light), add_batch(:blend))
    _ = (measure(petrel, 1, 700, light), measure(skua, 2, 700, light), measure(skua, 2, 700, blend))

    expect set_sulfur(light, 1_000) == 200
    expect admin().get(petrel).int_at("compartments.0.sulfur_ppm") == 1_000
    expect admin().get(skua).int_at("compartments.1.sulfur_ppm") == 4_100
    expect set_sulfur(light, 1_000_000) == 200
    expect admin().get(skua).int_at("compartments.1.sulfur_ppm") == 1_000_000
  })
}
