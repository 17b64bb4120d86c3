// Who is calling, and which rows they may change. Everyone works for one operator, so anyone who is
// signed in may read about the fuel. A statement takes each table from one of these functions, and
// the ones that allow a write ask for a caller with the right role.

import error
import json { Json }
import keys
import sql { Row }
import server/auth
import server/http { SignedIn, Staff }
import server/row_ids { Id }
import server/tables
import server/verbs { NoDatabase }

// ## Callers

// The library knows a role by its number, so the operator, who may do everything, comes last.
pub type Role = crew | terminal | scheduler | operator
pub Role is Json
pub Role is Row

fn require_role(caller: SignedIn<Text>, role: Role) {
  if caller.role != Int(role) and caller.role != Int(Role.operator) {
    fail error.forbidden("this needs the role {role}")
  }
}

pub check Terminal {}

pub Terminal is verbs.Caller<Text> {
  checks = ["terminal"]
  fn admit(take by: SignedIn<Text>, _given: (), edit _tx: NoDatabase) -> Terminal {
    require_role(by, :terminal)
    Terminal {}
  }
}

pub check Crew { pub account_id: Int }

pub Crew is verbs.Caller<Text> {
  checks = ["crew"]
  fn admit(take by: SignedIn<Text>, _given: (), edit _tx: NoDatabase) -> Crew {
    require_role(by, :crew)
    Crew { account_id: by.id.to_int() else panic("sign_in only gives the ids of accounts") }
  }
}

pub check Scheduler {}

pub Scheduler is verbs.Caller<Text> {
  checks = ["scheduler"]
  fn admit(take by: SignedIn<Text>, _given: (), edit _tx: NoDatabase) -> Scheduler {
    require_role(by, :scheduler)
    Scheduler {}
  }
}

// The first migration adds this account, which is an operator.
const admin_id: Str = "1"

data TokenOwner is Row { id: Int, role: Role }

// The admin's token is a setting. Every other is stored, as its hash.
pub fn sign_in(request: http.SignInRequest, admin_token: keys.Key) -> auth.SignIn<Text> {
  proof = auth.verify_key("ADMIN_TOKEN", request.bearer(), admin_token) catch e {
    return auth.key_unavailable(e)
  }

  if proof is not none {
    return auth.by_proof_lookup(proof, _ => :found(copy admin_id, Int(Role.operator)))
  }

  auth.by_hash(request.bearer(), hash => {
    owner = Accounts.whole().find_by_token<TokenOwner>("token_hash", hash) else return :unknown
    :found("{owner.id}", Int(owner.role))
  })
}

// ## Tables

pub type Accounts {}

Accounts is tables.OfMember {
  name = "account"
  member_column = "id"
}

pub fn accounts_for_operator(operator: Staff<Text>) -> sql.Writable<Accounts, sql.Everyone> {
  Accounts.whole().for_staff(operator)
}

pub type Batches {}
Batches is tables.Shared { name = "batch" }

pub Batches is row_ids.Table {
  Key = Int
  fn column() -> row_ids.Column { Batches.whole().ids_in("id") }
}

pub fn batches() -> sql.Rows<Batches> { Batches.rows().read_only() }

pub fn batches_for_terminal(_: Terminal) -> sql.Writable<Batches, sql.Everyone> { Batches.rows() }

pub type Marks {}
Marks is tables.Shared { name = "mark" }

pub fn marks() -> sql.Rows<Marks> { Marks.rows().read_only() }

pub fn marks_for_terminal(_: Terminal) -> sql.Writable<Marks, sql.Everyone> { Marks.rows() }

pub type Barges {}
Barges is tables.Shared { name = "barge" }

pub Barges is row_ids.Table {
  Key = Int
  fn column() -> row_ids.Column { Barges.whole().ids_in("id") }
}

pub fn barges() -> sql.Rows<Barges> { Barges.rows().read_only() }

pub fn barges_for_operator(_: Staff<Text>) -> sql.Writable<Barges, sql.Everyone> { Barges.rows() }

pub fn barges_for_crew(_: Crew) -> sql.Writable<Barges, sql.Everyone> { Barges.rows() }

pub type Compartments {}
Compartments is tables.Shared { name = "compartment" }

pub fn compartments() -> sql.Rows<Compartments> { Compartments.rows().read_only() }

pub fn compartments_for_operator(_: Staff<Text>) -> sql.Writable<Compartments, sql.Everyone> {
  Compartments.rows()
}

pub fn compartments_for_crew(_: Crew) -> sql.Writable<Compartments, sql.Everyone> {
  Compartments.rows()
}

pub fn compartments_for_terminal(_: Terminal) -> sql.Writable<Compartments, sql.Everyone> {
  Compartments.rows()
}

pub type Logbook {}
Logbook is tables.Shared { name = "logbook" }

pub fn logbook() -> sql.Rows<Logbook> { Logbook.rows().read_only() }

pub fn logbook_for_crew(_: Crew) -> sql.Writable<Logbook, sql.Everyone> { Logbook.rows() }

pub type Orders {}
Orders is tables.Shared { name = "ship_order" }

pub Orders is row_ids.Table {
  Key = Int
  fn column() -> row_ids.Column { Orders.whole().ids_in("id") }
}

pub fn orders() -> sql.Rows<Orders> { Orders.rows().read_only() }

pub fn orders_for_scheduler(_: Scheduler) -> sql.Writable<Orders, sql.Everyone> { Orders.rows() }

pub fn orders_for_crew(_: Crew) -> sql.Writable<Orders, sql.Everyone> { Orders.rows() }

pub type Plans {}
Plans is tables.Shared { name = "plan" }

pub fn plans() -> sql.Rows<Plans> { Plans.rows().read_only() }

pub fn plans_for_scheduler(_: Scheduler) -> sql.Writable<Plans, sql.Everyone> { Plans.rows() }

pub fn plans_for_crew(_: Crew) -> sql.Writable<Plans, sql.Everyone> { Plans.rows() }

pub type Steps {}
Steps is tables.Shared { name = "plan_step" }

pub fn steps() -> sql.Rows<Steps> { Steps.rows().read_only() }

pub fn steps_for_scheduler(_: Scheduler) -> sql.Writable<Steps, sql.Everyone> { Steps.rows() }

pub fn steps_for_crew(_: Crew) -> sql.Writable<Steps, sql.Everyone> { Steps.rows() }
