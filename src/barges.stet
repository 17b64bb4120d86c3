// The operator describes each barge, and sets its balance limit.
import error
import json { Json }
import server/db { Page, Tx }
import server/http { Created, SignedIn, Staff }
import server/owned
import server/row_ids { Id }
import server/verbs { Verbs }
import ./access { Barges }
import ./core/barge { Compartment, Side }
import ./core/fuel { BatchId, Kg, Mark, PositiveKg, Ppm }
import ./fleet { BargeRow }
import ./names { Name }

pub fn add_routes(edit router: http.Router<Text>) {
  router.change("POST /barges", add_barge)
  router.read("GET /barges", list_barges)
  router.query("GET /barges/:id", show_barge)
  router.change("PUT /barges/:id/balance-limit", set_balance_limit)
}

pub data CompartmentView {
  number: Int,
  side: Side,
  capacity_kg: PositiveKg,
  unpumpable_kg: Kg,
  kg: Kg,
  pumpable_kg: Kg,
  sulfur_ppm: Ppm,
  batch_id: BatchId?,
  traces: List<BatchId>,
  is_quarantined: Bool,
}

pub data BargeView {
  id: Id<Barges>,
  name: Text,
  balance_limit_kg: PositiveKg,
  total_kg: Int,
  imbalance_kg: Int,
  is_balanced: Bool,
  compartments: List<CompartmentView>,
}

pub BargeView is Json

fn view_compartment(number: Int, compartment: Compartment, marks: [Mark]) -> CompartmentView {
  CompartmentView {
    number,
    side: compartment.side,
    capacity_kg: compartment.capacity_kg,
    unpumpable_kg: compartment.unpumpable_kg,
    kg: compartment.fuel.kg,
    pumpable_kg: compartment.pumpable_kg(),
    sulfur_ppm: compartment.fuel.sulfur_ppm(),
    batch_id: compartment.fuel.batch_id,
    traces: compartment.fuel.traces.keys().sorted(),
    is_quarantined: compartment.fuel.has_clash(marks),
  }
}

pub fn view(edit tx: Tx, id: Int) -> BargeView {
  row = fleet.find_row(edit tx, id)
  found = fleet.find(edit tx, id)
  marks = fleet.marks_for(edit tx, found)
  BargeView {
    id: row.id,
    name: row.name,
    balance_limit_kg: found.balance_limit_kg,
    total_kg: found.total_kg(),
    imbalance_kg: found.imbalance_kg(),
    is_balanced: found.is_balanced(),
    compartments: List.filled_by(
      found.compartments.size,
      at => view_compartment(at + 1, found.compartments[at], marks),
    ),
  }
}

const max_compartments = 40

data NewCompartment { side: Side, capacity_kg: PositiveKg, unpumpable_kg: Kg }
  where unpumpable_kg < capacity_kg, "needs an unpumpable_kg that's less than its capacity_kg"

type NewCompartments = List<NewCompartment> where 1 <= it.size <= max_compartments

data NewBarge is Json { name: Name, balance_limit_kg: PositiveKg, compartments: NewCompartments }

fn add_barge(operator: Staff<Text>, edit tx: Tx, new: NewBarge) -> Created<BargeView> {
  id = tx.execute_one<Int>("""
    insert into {access.barges_for_operator(operator)} (name, balance_limit_kg)
    values ({new.name}, {new.balance_limit_kg})
    on conflict (name) do nothing returning id
    """)
    else fail error.conflict("another barge has that name", code: "name_taken")

  for at, compartment in new.compartments {
    tx.execute("""
      insert into {access.compartments_for_operator(operator)}
        (barge_id, number, side, capacity_kg, unpumpable_kg)
      values
        ({id}, {at + 1}, {compartment.side}, {compartment.capacity_kg}, {compartment.unpumpable_kg})
      """)
  }

  Created(view(edit tx, id))
}

fn list_barges(_: SignedIn<Text>, paging: owned.Wanted<100>) -> Page<BargeRow> {
  db.page<BargeRow>(access.barges(), "id", paging.page())
}

fn show_barge(_: SignedIn<Text>, edit tx: Tx, id: Int) -> BargeView { view(edit tx, id) }

data NewLimit is Json { balance_limit_kg: PositiveKg }

fn set_balance_limit(operator: Staff<Text>, edit tx: Tx, id: Int, new: NewLimit) -> BargeView {
  tx.must_change("""
    update {access.barges_for_operator(operator)} set balance_limit_kg = {new.balance_limit_kg}
    where id = {id}
    """)
  view(edit tx, id)
}
