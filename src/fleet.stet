// Reads barges from the database as the values that src/core works on, and saves their fuel.
import error
import json { AsText, Json }
import sql { Row }
import server/db { Tx }
import server/row_ids { Id }
import ./access { Barges, Crew, Terminal }
import ./core/amending { Snapshot }
import ./core/barge { Barge, Compartment }
import ./core/fuel { Batch, BatchId, Fuel, Mark, PositiveKg, Ppm }

pub data BargeRow { id: Id<Barges>, name: Text, balance_limit_kg: PositiveKg }
pub BargeRow is Json
pub BargeRow is Row

pub fn find_row(edit tx: Tx, id: Int) -> BargeRow {
  error.found(tx.find<BargeRow>(access.barges(), id))
}

// Compartments are numbered from 1 with no gaps, so number n is at position n - 1.
pub fn find(edit tx: Tx, id: Int) -> Barge {
  row = find_row(edit tx, id)
  compartments = tx.all<Compartment>(
    "select * from {access.compartments()} where barge_id = {id} order by number"
  )
  Barge { balance_limit_kg: row.balance_limit_kg, compartments }
}

// Returns every mark between batches that are aboard or in `incoming`.
pub fn marks_for(edit tx: Tx, barge: Barge, incoming: [BatchId] = []) -> List<Mark> {
  claim if succeeds { are_all_read(result, barge, incoming) }

  var batches = Set.of(incoming)
  for compartment in barge.compartments { batches.add_all(compartment.fuel.traces) }
  marks_among(edit tx, batches)
}

// `marks` is what the database gave for a set of batches that leaves none of these out.
pub spec fn are_all_read(marks: [Mark], barge: Barge, incoming: [BatchId]) -> Bool {
  any marks_among(_, ids) returned found {
    found == marks
      and (every id in incoming { ids.has(id) })
      and every compartment in barge.compartments { ids.has_all(compartment.fuel.traces) }
  }
}

fn marks_among(edit tx: Tx, ids: Set<BatchId>) -> List<Mark> {
  tx.all<Mark>(
    "select * from {access.marks()} where batch_id = any({ids}) and other_id = any({ids})"
  )
}

pub fn find_batches(edit tx: Tx, ids: Set<BatchId>) -> List<Batch> {
  found = tx.all<Batch>("select * from {access.batches()} where id = any({ids})")
  if found.size != ids.size { fail error.not_found("there's no such batch") }
  found
}

// Says how much fuel this transaction adds to the barge, and it won't commit unless its
// compartments gain just that. This also locks the barge, so two crews can't deadlock over its
// compartments.
pub fn change_total(edit tx: Tx, crew: Crew, barge_id: Int, change_kg: Int) {
  tx.must_change(
    "update {access.barges_for_crew(crew)} set total_kg = total_kg + {change_kg} where id = {barge_id}"
  )
}

pub type Event =
  | measured
  | corrected
  | cleaned
  | transferred_out
  | transferred_in
  | loaded
  | delivered
  | amended

pub Event is Json
pub Event is Row

// A plan's step, and what it takes to book it again at another amount.
pub data Reported { plan_id: Int, number: Int, snapshot: Snapshot }
pub Reported is Json

// Why a compartment's fuel has changed, along with what it takes to do that over. `known` is the
// fuel that a measurement was worked out from.
pub type Cause =
  | measurement(known: Fuel)
  | correction(known: Fuel)
  | cleaning
  | transfer_out
  | transfer_in
  | report(Reported)
  | amendment(Reported)

// What the logbook calls it.
pub fn Cause.event(self) -> Event {
  match self {
    :measurement(_) => :measured
    :correction(_) => :corrected
    :cleaning => :cleaned
    :transfer_out => :transferred_out
    :transfer_in => :transferred_in
    :report(step) => if step.snapshot.job is :load(_) { :loaded } else { :delivered }
    :amendment(_) => :amended
  }
}

// What's set aside so that the line can be corrected, if it can be.
pub fn Cause.unmeasured(self) -> Fuel? {
  if self is :measurement(known) | :correction(known) { known } else { none }
}

// What's set aside so that the line can be amended, if it can be.
pub fn Cause.reported(self) -> Reported? {
  if self is :report(step) | :amendment(step) { step } else { none }
}

// `fuel` is what's now in the compartment at position `at`.
pub data Change { barge_id: Int, at: Size, fuel: Fuel, cause: Cause }

// Saves the compartment's fuel, with a line in the logbook.
pub fn save_fuel(edit tx: Tx, crew: Crew, change: Change) {
  Change { barge_id, at, fuel, cause } = change
  tx.must_change("""
    update {access.compartments_for_crew(crew)}
    set kg = {fuel.kg}, sulfur_mg = {fuel.sulfur_mg}, emptied_ppm = {fuel.emptied_ppm},
      batch_id = {fuel.batch_id}, foreign_kg = {fuel.foreign_kg}, loaded_kg = {fuel.loaded_kg},
      unrounded_ppb = {fuel.unrounded_ppb}, traces = {fuel.traces}::int8[],
      intakes = {fuel.intakes},
      unmeasured = {cause.unmeasured().map(known => AsText(known))},
      reported = {cause.reported().map(step => AsText(step))}
    where barge_id = {barge_id} and number = {at + 1}
    """)
  tx.execute("""
    insert into {access.logbook_for_crew(crew)}
      (barge_id, compartment, event, kg, sulfur_ppm, account_id)
    values ({barge_id}, {at + 1}, {cause.event()}, {fuel.kg}, {fuel.sulfur_ppm()}, {crew.account_id})
    """)
}

// A compartment's fuel, and what's set aside to correct or amend its latest line.
data CompartmentRow is Row {
  barge_id: Int,
  number: Int,
  fuel: Fuel,
  unmeasured: AsText<Fuel>?,
  reported: AsText<Reported>?,
}

// Returns what the compartment at position `at` would hold without the logbook's line `line_id`, if
// that's its latest and can be corrected.
pub fn find_unmeasured(edit tx: Tx, barge_id: Int, at: Size, line_id: Int) -> Fuel? {
  row = try tx.one<CompartmentRow>("""
    select * from {access.compartments()}
    where barge_id = {barge_id} and number = {at + 1} and {line_id} = (
      select max(logbook.id) from {access.logbook()}
      where logbook.barge_id = {barge_id} and logbook.compartment = {at + 1})
    """)
  row.unmeasured.map(saved => saved.value)
}

// Returns the step that made the latest line of the compartment at position `at`, if that can be
// amended.
pub fn find_reported(edit tx: Tx, barge_id: Int, at: Size) -> Reported? {
  row = try tx.one<CompartmentRow>(
    "select * from {access.compartments()} where barge_id = {barge_id} and number = {at + 1}"
  )
  row.reported.map(saved => saved.value)
}

// Passes any rise in a batch's sulfur on to every compartment that has a trace of it. It also
// raises what they have set aside, so that the rise outlasts a measurement's correction or a step's
// amendment.
pub fn raise_sulfur(edit tx: Tx, terminal: Terminal, batch: Batch, sulfur_ppm: Ppm) {
  rows = tx.all<CompartmentRow>(
    "select * from {access.compartments()} where {batch.id} = any(traces) order by barge_id, number"
  )

  for row in rows {
    raised = row.fuel.after_new_sulfur(batch, sulfur_ppm)
    unmeasured =
      row.unmeasured.map(saved => AsText(saved.value.after_new_sulfur(batch, sulfur_ppm)))
    reported = row.reported.map(saved => AsText(Reported {
      ..copy saved.value,
      snapshot: saved.value.snapshot.after_new_sulfur(batch, sulfur_ppm),
    }))

    if raised == row.fuel and unmeasured == row.unmeasured and reported == row.reported { continue }

    tx.must_change("""
      update {access.compartments_for_terminal(terminal)}
      set sulfur_mg = {raised.sulfur_mg}, emptied_ppm = {raised.emptied_ppm},
        intakes = {raised.intakes}, unmeasured = {unmeasured}, reported = {reported}
      where barge_id = {row.barge_id} and number = {row.number}
      """)
  }
}
