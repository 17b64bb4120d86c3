// Terminal staff enter the batches of fuel, and mark the pairs that mustn't mix.
import error
import json { Json }
import sql { Row }
import server/db { Page, Tx }
import server/http { Created, SignedIn }
import server/owned
import server/row_ids { Id }
import server/verbs { Verbs }
import ./access { Batches, Terminal }
import ./core/fuel { Batch, BatchId, Ppm }
import ./fleet
import ./names { Name }

pub fn add_routes(edit router: http.Router<Text>) {
  router.change("POST /batches", add_batch)
  router.read("GET /batches", list_batches)
  router.query("GET /batches/:id", show_batch)
  router.change("PUT /batches/:id/sulfur", set_sulfur)
  router.change("PUT /batches/:id/incompatible/:other", mark)
  router.change("DELETE /batches/:id/incompatible/:other", unmark)
}

data NewBatch is Json { name: Name, sulfur_ppm: Ppm }
data BatchRow is Json, Row { id: Id<Batches>, name: Text, sulfur_ppm: Ppm }

fn add_batch(terminal: Terminal, edit tx: Tx, new: NewBatch) -> Created<BatchRow> {
  added = tx.execute_one<BatchRow>("""
    insert into {access.batches_for_terminal(terminal)} (name, sulfur_ppm)
    values ({new.name}, {new.sulfur_ppm})
    on conflict (name) do nothing returning *
    """)
    else fail error.conflict("another batch has that name", code: "name_taken")
  Created(added)
}

fn list_batches(_: SignedIn<Text>, paging: owned.Wanted<100>) -> Page<BatchRow> {
  db.page<BatchRow>(access.batches(), "id", paging.page())
}

data BatchView is Json {
  id: Id<Batches>,
  name: Text,
  sulfur_ppm: Ppm,
  incompatible_with: List<BatchId>,
}

fn show_batch(_: SignedIn<Text>, edit tx: Tx, id: BatchId) -> BatchView {
  batch = error.found(tx.find<BatchRow>(access.batches(), id))
  incompatible_with = tx.all<BatchId>("""
    select case when batch_id = {id} then other_id else batch_id end as id
    from {access.marks()} where batch_id = {id} or other_id = {id} order by id
    """)
  BatchView { id: batch.id, name: batch.name, sulfur_ppm: batch.sulfur_ppm, incompatible_with }
}

data NewSulfur is Json { sulfur_ppm: Ppm }

fn set_sulfur(terminal: Terminal, edit tx: Tx, id: BatchId, new: NewSulfur) -> BatchRow {
  before = error.found(tx.find<BatchRow>(access.batches(), id))
  after = BatchRow { ..copy before, sulfur_ppm: new.sulfur_ppm }
  tx.save(access.batches_for_terminal(terminal), before, after)
  fleet.raise_sulfur(edit tx, terminal, Batch { id, sulfur_ppm: before.sulfur_ppm }, new.sulfur_ppm)
  after
}

// A mark goes both ways, so it's stored once, with the lower id first.
fn mark(terminal: Terminal, edit tx: Tx, id: BatchId, other: BatchId) {
  for each_id in [id, other] {
    _ = error.found(tx.find<BatchRow>(access.batches(), each_id))
  }

  if id == other {
    fail error.bad_request("a batch can't be incompatible with itself")
  }

  tx.execute("""
    insert into {access.marks_for_terminal(terminal)} (batch_id, other_id)
    values ({min(id, other)}, {max(id, other)}) on conflict (batch_id, other_id) do nothing
    """)
}

fn unmark(terminal: Terminal, edit tx: Tx, id: BatchId, other: BatchId) {
  tx.must_change("""
    delete from {access.marks_for_terminal(terminal)}
    where batch_id = {min(id, other)} and other_id = {max(id, other)}
    """)
}
