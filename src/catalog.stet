// The products and customers that entries refer to, and their names.
import error
import json { Json }
import sql { Row }
import server/db { Page, Tx }
import server/http { Created, SignedIn }
import server/row
import server/row_ids { Id }
import ./access { Clerk, Customers, Products }
import ./limits { Paging }
import ./names
import ./routes

pub fn add_routes(edit router: http.Router<Text>) {
  routes.change(edit router, "POST /products", add_product)
  routes.change(edit router, "POST /products/:id/rename", rename_product)
  routes.read(edit router, "GET /products", list_products)
  routes.change(edit router, "POST /customers", add_customer)
  routes.change(edit router, "POST /customers/:id/rename", rename_customer)
  routes.read(edit router, "GET /customers", list_customers)
}

type Name = Text where it.char_count() <= 200 and not it.is_blank()
data Named is Json { name: Name }

data Product is Json, Row { id: Id<Products>, name: Text }

fn add_product(clerk: Clerk, edit tx: Tx, new: Named) -> Created<Product> {
  id = save_name(edit tx, :product, access.products_for(clerk), new.name)
  Created(Product { id: Id<Products>(id), name: new.name })
}

fn rename_product(clerk: Clerk, edit tx: Tx, id: Int, new: Named) -> Product {
  rename(edit tx, :product, access.products_for(clerk), id, new.name)
  Product { id: Id<Products>(id), name: new.name }
}

fn list_products(_: SignedIn<Text>, paging: Paging) -> Page<Product> {
  db.page<Product>(access.products(), "id", paging.page())
}

data Customer is Json, Row { id: Id<Customers>, name: Text }

fn add_customer(clerk: Clerk, edit tx: Tx, new: Named) -> Created<Customer> {
  id = save_name(edit tx, :customer, access.customers_for(clerk), new.name)
  Created(Customer { id: Id<Customers>(id), name: new.name })
}

// Closed months and earlier corrections have their own copies of the old name.
fn rename_customer(clerk: Clerk, edit tx: Tx, id: Int, new: Named) -> Customer {
  rename(edit tx, :customer, access.customers_for(clerk), id, new.name)
  Customer { id: Id<Customers>(id), name: new.name }
}

fn list_customers(_: SignedIn<Text>, paging: Paging) -> Page<Customer> {
  db.page<Customer>(access.customers(), "id", paging.page())
}

// ## Keeping names apart

type Kind = product | customer
Kind is Row

data Listed is Row { id: Int, name: Text }

// The name that it has already isn't judged again, since it may have an older look-alike.
fn rename<T: sql.Named>(
  edit tx: Tx,
  kind: Kind,
  rows: sql.Writable<T, sql.Everyone>,
  id: Int,
  name: Str,
) {
  current = error.found(tx.find<Listed>(rows, id))
  if current.name != name { _ = save_name(edit tx, kind, rows, name, own_id: id) }
}

// Gives the name to `own_id`, or else to a new row, unless another has it. Returns that row's id.
fn save_name<T: sql.Named>(
  edit tx: Tx,
  kind: Kind,
  rows: sql.Writable<T, sql.Everyone>,
  name: Str,
  own_id: Int? = none,
) -> Int {
  lock_name(edit tx, kind, name, own_id)
  id = if own_id is some(renamed) {
    tx.must_change("update {rows} set name = {name} where id = {renamed}")
    renamed
  } else {
    row.required(tx.execute_one<Int>("insert into {rows} (name) values ({name}) returning id"))
  }

  save_keys(edit tx, kind, [Listed { id, name }])
  id
}

fn listing(kind: Kind) -> sql.Rows<Listed> {
  match kind {
    :product => "select id, name from {access.products()}"
    :customer => "select id, name from {access.customers()}"
  }
}

// Refuses a name that any but `own_id` has. Until the commit, no other clerk can take it.
fn lock_name(edit tx: Tx, kind: Kind, name: Str, own_id: Int?) {
  key = names.key(name)
  tx.execute(
    "select pg_advisory_xact_lock(hashtext(current_schema() || {kind}::text), hashtext({key}))"
  )
  alike = tx.all<Listed>("""
    select id, name from {listing(kind)} listed join {access.name_keys()} using (id)
    where kind = {kind} and key = {key}
    order by id
    """)
  holder =
    alike.first_where(other => other.id != own_id and names.are_same(other.name, name)) else return
  fail error.conflict("{kind} {holder.id} has that name", code: "name_taken")
}

data NameKey is Row { kind: Kind, id: Int, key: Text }

fn save_keys(edit tx: Tx, kind: Kind, listed: [Listed]) {
  rows = listed.map(each => NameKey { kind, id: each.id, key: names.key(each.name) })
  _ = tx.insert_all(access.name_keys(), rows, "(id, kind) do nothing")
}

// Adds the keys of names that were saved before there were any. Copies may do this at once, and
// each has to finish before it serves.
pub fn add_missing_keys() {
  for kind in Kind.all {
    unkeyed: sql.Statement<Listed> = """
      select id, name from {listing(kind)} listed
      where not exists (select 1 from {access.name_keys()} where kind = {kind} and name_key.id = listed.id)
      order by id
      """
    db.each_batch<Listed>(unkeyed, batch => db.transaction(tx => save_keys(edit tx, kind, batch)))
  }
}
