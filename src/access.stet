// Who is calling, and which tables they may reach. Everyone works on the same books, so a role
// decides what a caller may do, and not which rows they see.

import error
import json { Json }
import keys
import sql { Row }
import time { YearMonth }
import server/auth
import server/db { Tx }
import server/http { SignedIn, Staff }
import server/row
import server/row_ids
import server/tables
import server/verbs

// ## Callers

// The library knows a role by its number, and its Staff is our admin, which has to come last.
pub type Role = clerk | accountant | admin
pub Role is Json
pub Role is Row

// The first migration adds this account.
pub const admin_id = 1

data TokenOwner is Row { id: Int, role: Role }

// The admin's token is a setting. Every other is stored, as its hash.
pub fn sign_in(request: http.SignInRequest, admin_token: keys.Key) -> auth.SignIn<Text> {
  proof = auth.verify_key("ADMIN_TOKEN", request.bearer(), admin_token) catch e {
    return auth.key_unavailable(e)
  }

  if proof is not none {
    return auth.by_proof_lookup(proof, _ => :found("{admin_id}", Int(Role.admin)))
  }

  auth.by_hash(request.bearer(), hash => {
    owner = Accounts.whole().find_by_token<TokenOwner>("token_hash", hash) else return :unknown
    :found("{owner.id}", Int(owner.role))
  })
}

// Roles don't include each other, so that whoever closes the books can't also write in them.
fn check_role(caller: SignedIn<Text>, role: Role) {
  if caller.role != Int(role) { fail error.forbidden(code: "wrong_role") }
}

pub check Clerk { pub readonly account_id: Int }

pub Clerk is verbs.Caller<Text> {
  checks = ["clerk"]

  fn admit(take by: SignedIn<Text>, _given: (), edit _tx: verbs.NoDatabase) -> Clerk {
    check_role(by, :clerk)
    Clerk { account_id: by.id.to_int() else panic("sign_in gives an account's number") }
  }
}

pub check Accountant {}

pub Accountant is verbs.Caller<Text> {
  checks = ["accountant"]

  fn admit(take by: SignedIn<Text>, _given: (), edit _tx: verbs.NoDatabase) -> Accountant {
    check_role(by, :accountant)
    Accountant {}
  }
}

// ## Tables

pub type Accounts {}

Accounts is tables.OfMember {
  name = "account"
  member_column = "id"
}

pub fn accounts_for_staff(staff: Staff<Text>) -> sql.Writable<Accounts, sql.Everyone> {
  Accounts.whole().for_staff(staff)
}

pub type Products {}
Products is tables.Shared { name = "product" }

pub Products is row_ids.Table {
  Key = Int
  fn column() -> row_ids.Column { Products.whole().ids_in("id") }
}

pub fn products() -> sql.Rows<Products> { Products.rows().read_only() }
pub fn products_for(_: Clerk) -> sql.Writable<Products, sql.Everyone> { Products.rows() }

pub type Customers {}
Customers is tables.Shared { name = "customer" }

pub Customers is row_ids.Table {
  Key = Int
  fn column() -> row_ids.Column { Customers.whole().ids_in("id") }
}

pub fn customers() -> sql.Rows<Customers> { Customers.rows().read_only() }
pub fn customers_for(_: Clerk) -> sql.Writable<Customers, sql.Everyone> { Customers.rows() }

pub type NameKeys {}
NameKeys is tables.Shared { name = "name_key" }

// It takes no caller, since the server also adds keys as it starts.
pub fn name_keys() -> sql.Writable<NameKeys, sql.Everyone> { NameKeys.rows() }

// ## The books
// Changes to the books take turns, by locking its one row until they commit. So a clerk costs an
// entry from stock that nobody else is changing, and no month closes under them.

pub type Books {}
Books is tables.Shared { name = "books" }

data BooksRow is Row { id: Int, closed_through: YearMonth? }

fn lock_books(edit tx: Tx) -> YearMonth? {
  row.required(tx.find_for_update<BooksRow>(Books.rows(), 1)).closed_through
}

pub fn closed_through(edit tx: Tx) -> YearMonth? {
  row.required(tx.find<BooksRow>(Books.rows(), 1)).closed_through
}

// Shows that the accountant holds the lock. It's the only way to write to that row.
pub check ClosingTurn { pub readonly closed_through: YearMonth? }

pub fn take_closing_turn(edit tx: Tx, _: Accountant) -> ClosingTurn {
  ClosingTurn { closed_through: lock_books(edit tx) }
}

pub fn ClosingTurn.books(self) -> sql.Writable<Books, sql.Everyone> { Books.rows() }

// Shows that a clerk holds the lock. It's the only way to write to the tables below.
pub check Turn { pub readonly clerk: Clerk, pub readonly closed_through: YearMonth? }

pub fn take_turn(edit tx: Tx, take clerk: Clerk) -> Turn {
  Turn { clerk, closed_through: lock_books(edit tx) }
}

pub type Entries {}

Entries is tables.Shared {
  name = "entry"
  fixed = ["kind", "product_id", "date", "units", "amount", "customer_id", "sale_id", "reference"]
}

pub Entries is row_ids.Table {
  Key = Int
  fn column() -> row_ids.Column { Entries.whole().ids_in("id") }
}

pub fn entries() -> sql.Rows<Entries> { Entries.rows().read_only() }
pub fn Turn.entries(self) -> sql.Writable<Entries, sql.Everyone> { Entries.rows() }

pub type Amendments {}
Amendments is tables.Shared { name = "amendment" }

pub fn amendments() -> sql.Rows<Amendments> { Amendments.rows().read_only() }
pub fn Turn.amendments(self) -> sql.Writable<Amendments, sql.Everyone> { Amendments.rows() }

// Adding a row here is what changes an entry's fixed columns.
pub type Restatements {}
Restatements is tables.Shared { name = "restatement" }

pub fn restatements() -> sql.Rows<Restatements> { Restatements.rows().read_only() }
pub fn Turn.restatements(self) -> sql.Writable<Restatements, sql.Everyone> { Restatements.rows() }

pub type Costings {}
Costings is tables.Shared { name = "costing" }

pub fn costings() -> sql.Rows<Costings> { Costings.rows().read_only() }
pub fn Turn.costings(self) -> sql.Writable<Costings, sql.Everyone> { Costings.rows() }

pub type Lots {}
Lots is tables.Shared { name = "lot" }

pub fn lots() -> sql.Rows<Lots> { Lots.rows().read_only() }
pub fn Turn.lots(self) -> sql.Writable<Lots, sql.Everyone> { Lots.rows() }

pub type Postings {}
Postings is tables.Shared { name = "posting" }

pub fn Accountant.postings(self) -> sql.Rows<Postings> { Postings.rows().read_only() }
pub fn Turn.postings(self) -> sql.Writable<Postings, sql.Everyone> { Postings.rows() }

// The database adds these as a month is closed.
pub type ClosedNames {}
ClosedNames is tables.Shared { name = "closed_name" }

pub fn Accountant.closed_names(self) -> sql.Rows<ClosedNames> { ClosedNames.rows().read_only() }

// And these as a sale goes to another customer.
pub type AmendmentNames {}
AmendmentNames is tables.Shared { name = "amendment_name" }

pub fn amendment_names() -> sql.Rows<AmendmentNames> { AmendmentNames.rows().read_only() }
