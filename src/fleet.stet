// Reads barges from the database as the values that src/core works on.
import error
import json { Json }
import sql { Row }
import server/db { Tx }
import server/row_ids { Id }
import ./access { Barges }
import ./core/barge { Barge, Compartment }
import ./core/fuel { BatchId, Mark, PositiveKg }

pub data BargeRow { id: Id<Barges>, name: Text, balance_limit_kg: PositiveKg }
pub BargeRow is Json
pub BargeRow is Row

pub fn find_row(edit tx: Tx, id: Int) -> BargeRow {
  error.found(tx.find<BargeRow>(access.barges(), id))
}

// Compartments are numbered from 1 with no gaps, so number n is at position n - 1.
pub fn find(edit tx: Tx, id: Int) -> Barge {
  row = find_row(edit tx, id)
  compartments = tx.all<Compartment>(
    "select * from {access.compartments()} where barge_id = {id} order by number"
  )
  Barge { balance_limit_kg: row.balance_limit_kg, compartments }
}

// Returns every mark between batches that are aboard or in `incoming`.
pub fn marks_for(edit tx: Tx, barge: Barge, incoming: [BatchId] = []) -> List<Mark> {
  var batches = Set.of(incoming)
  for compartment in barge.compartments { batches.add_all(compartment.fuel.traces) }
  ids = batches.keys()
  tx.all<Mark>(
    "select * from {access.marks()} where batch_id = any({ids}) and other_id = any({ids})"
  )
}
