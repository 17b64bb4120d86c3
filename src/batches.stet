// Terminal staff enter the batches of fuel.
import error
import json { Json }
import sql { Row }
import server/db { Tx }
import server/http { Created }
import server/row_ids { Id }
import server/verbs { Verbs }
import ./access { Batches, Terminal }

pub fn add_routes(edit router: http.Router<Text>) { router.change("POST /batches", add_batch) }

type Name = Text where 1 <= it.char_count() <= 100
type Ppm = Int where 0 <= it <= 1_000_000

data NewBatch is Json { name: Name, sulfur_ppm: Ppm }
data BatchRow is Json, Row { id: Id<Batches>, name: Text, sulfur_ppm: Ppm }

fn add_batch(terminal: Terminal, edit tx: Tx, new: NewBatch) -> Created<BatchRow> {
  added = tx.execute_one<BatchRow>("""
    insert into {access.batches_to_write(terminal)} (name, sulfur_ppm)
    values ({new.name}, {new.sulfur_ppm})
    on conflict (name) do nothing returning *
    """)
    else fail error.conflict("another batch has that name", code: "name_taken")
  Created(added)
}
