// The names that entries refer to. They're never changed, since closed months' reports show them.
import error
import json { Json }
import sql { Row }
import server/db { Page, Tx }
import server/http { Created, SignedIn }
import server/owned
import server/row_ids { Id }
import server/verbs { Verbs }
import ./access { Clerk, Customers, Products }

pub fn add_routes(edit router: http.Router<Text>) {
  router.change("POST /products", add_product)
  router.read("GET /products", list_products)
  router.change("POST /customers", add_customer)
  router.read("GET /customers", list_customers)
}

// Reads a list's `after` and `limit` from the query string.
pub type Paging = owned.Wanted<500>

type Name = Text where it.char_count() <= 200 and not it.is_blank()
data Named is Json { name: Name }

data Product is Json, Row { id: Id<Products>, name: Text }

fn add_product(clerk: Clerk, edit tx: Tx, new: Named) -> Created<Product> {
  added = tx.execute_one<Product>("""
    insert into {access.products_for(clerk)} (name) values ({new.name})
    on conflict (name) do nothing returning *
    """)
  Created(added else fail error.conflict("a product has that name", code: "name_taken"))
}

fn list_products(_: SignedIn<Text>, paging: Paging) -> Page<Product> {
  db.page<Product>(access.products(), "id", paging.page())
}

data Customer is Json, Row { id: Id<Customers>, name: Text }

fn add_customer(clerk: Clerk, edit tx: Tx, new: Named) -> Created<Customer> {
  added = tx.execute_one<Customer>("""
    insert into {access.customers_for(clerk)} (name) values ({new.name})
    on conflict (name) do nothing returning *
    """)
  Created(added else fail error.conflict("a customer has that name", code: "name_taken"))
}

fn list_customers(_: SignedIn<Text>, paging: Paging) -> Page<Customer> {
  db.page<Customer>(access.customers(), "id", paging.page())
}
