// What's in stock now. The value on hand comes from the lots, and the other totals from the
// postings, so neither is worked out from the other.
import error
import json { Json }
import sql { Row }
import server/db { Page, Tx }
import server/http { SignedIn }
import server/row
import ./access
import ./limits { Paging }
import ./portions { Money, Portion }
import ./routes

pub fn add_routes(edit router: http.Router<Text>) {
  routes.read(edit router, "GET /stock", show_totals)
  routes.read(edit router, "GET /products/:id/stock", show_product)
  routes.query(edit router, "GET /products/:id/lots", list_lots)
}

data Totals is Json, Row { purchased: Money, cost_of_sales: Money, value_on_hand: Money }

fn show_totals(_: SignedIn<Text>) -> Totals {
  row.required(db.one<Totals>("""
    select coalesce(sum(purchased), 0) as purchased,
      coalesce(sum(cost_of_sales), 0) as cost_of_sales,
      coalesce((select sum(cost) from {access.lots()}), 0) as value_on_hand
    from {access.products()}
    """))
}

data ProductStock is Json, Row {
  purchased: Money,
  cost_of_sales: Money,
  value_on_hand: Money,
  units_on_hand: Int,
}

fn show_product(_: SignedIn<Text>, id: Int) -> ProductStock {
  error.found(db.one<ProductStock>("""
    select purchased, cost_of_sales,
      coalesce(sum(lot.cost), 0) as value_on_hand,
      coalesce(sum(lot.units), 0)::bigint as units_on_hand
    from {access.products()} left join {access.lots()} on lot.product_id = product.id
    where product.id = {id}
    group by purchased, cost_of_sales
    """))
}

// In the order that they'll be sold.
fn list_lots(_: SignedIn<Text>, edit tx: Tx, id: Int, paging: Paging) -> Page<Portion> {
  _ = error.found(tx.one<Int>("select id from {access.products()} where id = {id}"))
  tx.page<Portion>(
    access.lots().where("product_id = {id}"),
    "bought_on, purchase_id",
    paging.page(),
  )
}
