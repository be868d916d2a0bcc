// Purchases, sales, returns and voids, and what they cost.
import keys
import sql
import tasks
import time { Date }
import server/scenarios
import ./helpers {
  admin, expect_bad, expect_conflict, expect_early, fields, new_shop, no_writing_the_tally,
  posting_of, refusal_of, test_keys, with_closed_january, with_one_sale, with_shop,
}
import ./older_databases { books_before_the_tally, with_older_database }

with scenarios
with Keys, keys.KeyChecks = test_keys()

// ## Purchases and sales

test "a purchase is recorded with who entered it" {
  with_shop(shop => {
    body = `{"product_id":1,"date":"2027-01-05","units":3,"amount":10,"reference":"DN 7"}`
    expect shop.accountant.post("/purchases", body).status() == 403
    expect admin().post("/purchases", body).status() == 403
    expect shop.clerk.post("/purchases", body).status() == 201

    entry = shop.accountant.get("/entries/1")
    expect entry.text_at("kind") == "purchase" and entry.text_at("reference") == "DN 7"
    expect entry.json_at("cost") == "10.00" and entry.int_at("recorded_by") == 2
    expect shop.clerk.get("/entries/2").status() == 404
  })
}

test "a purchase that makes no sense is refused" {
  with_shop(shop => {
    expect shop.buy("2027-01-05", 0, "1").text_at("field") == "units"
    expect shop.buy("2027-01-05", 1_000_000_001, "1").text_at("field") == "units"
    for amount in ["-1", "1.005", "1000000000.01"] {
      expect shop.buy("2027-01-05", 1, amount).text_at("field") == "amount"
    }

    for date in ["2027-02-29", "0000-01-01", "2027-03-02", "9999-12-31"] {
      expect shop.buy(date, 1, "1").text_at("field") == "date"
    }

    expect shop.buy("2027-01-05", 1, "1", product: 9).text_at("field") == "product_id"
    expect shop.buy("2027-03-01", 1, "0").int_at("id") == 1
    expect shop.buy("2000-01-01", 1, "1").text_at("date") == "2000-01-01"
  })
}

test "a sale's customer is judged before its date, and an entry's date before its product" {
  with_one_sale(shop => {
    for date in ["1999-12-31", "2027-01-09"] {
      expect_bad(shop.sell(date, 1, "1", customer: 9, product: 9), "customer_id")
      expect_bad(shop.sell(date, 1, "1", product: 9), "date")
      expect_bad(shop.buy(date, 1, "1", product: 9), "date")
    }

    expect_bad(shop.sell("2026-02-11", 1, "1", product: 9), "product_id")
  })
}

test "a sale is drawn from the oldest purchases of its own product" {
  with_shop(shop => {
    expect shop.totals() == "0.00 0.00 0.00"
    _ = shop.buy("2027-01-09", 10, "30")
    _ = shop.buy("2027-01-05", 10, "20")
    _ = shop.buy("2027-01-01", 10, "1", product: 2)

    sale = shop.sell("2027-01-10", 12, "60")
    expect fields(sale, "cost corrections") == "26.00 0"
    expect fields(sale, "purchase_id units cost", under: "goods.0.") == "2 10 20.00"
    expect fields(sale, "purchase_id units cost", under: "goods.1.") == "1 2 6.00"
    expect shop.totals() == "51.00 26.00 25.00"

    rice = shop.clerk.get("/products/1/stock")
    expect fields(rice, "purchased cost_of_sales value_on_hand units_on_hand")
      == "50.00 26.00 24.00 8"
    expect shop.clerk.get("/products/1/lots").json_at("items")
      == `[{"purchase_id":1,"bought_on":"2027-01-09","units":8,"cost":24.00}]`
    expect shop.clerk.get("/products/9/stock").status() == 404
    expect shop.clerk.get("/products/9/lots").status() == 404
    expect shop.sell("2027-01-10", 1, "1", customer: 9).text_at("field") == "customer_id"
  })
}

test "a sale is refused if it, or a later one, would run short" {
  with_shop(shop => {
    _ = shop.buy("2027-01-05", 10, "20")
    _ = shop.sell("2027-01-10", 8, "40")
    _ = shop.buy("2027-01-20", 10, "30")
    expect shop.sell("2027-01-04", 1, "5").text_at("code") == "out_of_stock"
    expect shop.sell("2027-01-19", 3, "5").text_at("code") == "out_of_stock"

    refusal = shop.sell("2027-01-06", 3, "5")
    expect refusal.status() == 409
    expect refusal.text_at("error") == "too little would be in stock on 2027-01-10 for a sale of 8"
    expect shop.totals() == "50.00 16.00 34.00"
  })
}

test "a refusal shows a mistyped year as it was typed" {
  with_shop(shop => {
    _ = shop.buy("2026-01-05", 10, "20")
    expect shop.sell("2006-01-10", 1, "5").text_at("error")
      == "too little would be in stock on 2006-01-10 for a sale of 1"
  })
}

test "a late delivery or sale has the later sales worked out again" {
  with_shop(shop => {
    _ = shop.buy("2027-01-05", 20, "40")
    (first, second) = (shop.sell("2027-01-06", 5, "25"), shop.sell("2027-01-10", 5, "25"))
    expect shop.buy("2027-01-02", 7, "7").int_at("corrections") == 2
    expect shop.cost_of(first.int_at("id")) == "5.00"
      and shop.cost_of(second.int_at("id")) == "8.00"

    expect fields(shop.sell("2027-01-08", 2, "10"), "cost corrections") == "2.00 1"
    expect shop.cost_of(first.int_at("id")) == "5.00"
      and shop.cost_of(second.int_at("id")) == "10.00"
    expect shop.totals() == "47.00 17.00 30.00"
  })
}

test "a delivery can supply a sale that was entered earlier on the same day" {
  with_shop(shop => {
    _ = shop.buy("2027-01-05", 5, "5")
    sale_id = shop.sell("2027-01-10", 5, "25").int_at("id")
    _ = shop.buy("2027-01-10", 5, "15")
    expect shop.sell("2027-01-06", 5, "25").status() == 201
    expect shop.cost_of(sale_id) == "15.00"
  })
}

test "clerks who sell at once never sell the same unit" {
  with_shop(shop => {
    _ = shop.buy("2027-01-05", 3, "10")
    statuses = tasks.map_index(5, _ => shop.sell("2027-01-06", 1, "5").status())
    expect statuses.sorted() == [201, 201, 201, 409, 409]
    expect shop.totals() == "10.00 10.00 0.00"
  })
}

test "entries are found by kind, product, customer and date" {
  with_shop(shop => {
    _ = shop.buy("2027-01-05", 10, "20")
    _ = shop.buy("2027-01-06", 10, "20", product: 2)
    _ = shop.sell("2027-01-07", 1, "5")
    _ = shop.sell("2027-01-08", 1, "5", customer: 2)
    for (query, ids) in [
      ("", "1 2 3 4"),
      ("kind=sale", "3 4"),
      ("product_id=2", "2"),
      ("customer_id=2", "4"),
      ("from=2027-01-06&through=2027-01-07", "2 3"),
    ] {
      list = shop.clerk.get("/entries?{query}")
      expect List.filled_by(list.int_at("items.size"), i => list.json_at("items.{i}.id")).join(" ")
        == ids
    }
  })
}

// ## Returns

test "a return comes back at the cost it left with, though prices have risen" {
  with_shop(shop => {
    _ = shop.buy("2027-01-05", 3, "1")
    sale_id = shop.sell("2027-01-06", 3, "10", customer: 2).int_at("id")
    _ = shop.buy("2027-01-07", 3, "90")

    returned = [0, 1, 2].map(
      _ => fields(shop.take_back(sale_id, "2027-01-08", 1), "cost amount customer_id")
    )
    expect returned.join(", ") == "0.33 3.33 2, 0.34 3.34 2, 0.33 3.33 2"
    expect shop.totals() == "91.00 0.00 91.00"
    expect shop.sell("2027-01-09", 3, "10").json_at("cost") == "1.00"
  })
}

test "a return has to be from a sale, after it, and of what the customer still has" {
  with_shop(shop => {
    purchase_id = shop.buy("2027-01-05", 10, "20").int_at("id")
    sale_id = shop.sell("2027-01-10", 5, "25").int_at("id")
    expect shop.take_back(purchase_id, "2027-01-10", 1).text_at("field") == "sale_id"
    expect shop.take_back(sale_id, "2027-01-09", 1).text_at("code") == "before_sale"
    expect shop.take_back(sale_id, "2027-01-20", 3).status() == 201
    expect shop.take_back(sale_id, "2027-01-10", 3).text_at("code") == "not_with_customer"

    statuses = tasks.map_index(3, _ => shop.take_back(sale_id, "2027-01-10", 2).status())
    expect statuses.sorted() == [201, 409, 409]
    expect shop.totals() == "20.00 0.00 20.00"
  })
}

test "a return with more than one thing wrong gets the first refusal that applies" {
  with_one_sale(shop => {
    expect_early(shop.take_back(2, "1999-12-31", 5))
    expect_conflict(shop.take_back(2, "2026-02-09", 5), "before_sale")
    expect_conflict(shop.take_back(2, "2027-01-09", 5), "not_with_customer")

    // Entry 1 is a purchase.
    expect_early(shop.take_back(1, "1999-12-31", 5))
    for date in ["2026-02-09", "2027-01-09"] { expect_bad(shop.take_back(1, date, 5), "sale_id") }
  })
}

test "goods that come back can be sold again the same day" {
  with_shop(shop => {
    _ = shop.buy("2027-01-05", 5, "10")
    sale_id = shop.sell("2027-01-10", 5, "25").int_at("id")
    _ = shop.take_back(sale_id, "2027-01-12", 2)
    expect shop.sell("2027-01-12", 2, "10", customer: 2).json_at("cost") == "4.00"
  })
}

test "when a sale is worked out again, so is the return from it" {
  with_shop(shop => {
    _ = shop.buy("2027-01-05", 10, "20")
    sale_id = shop.sell("2027-01-10", 5, "25").int_at("id")
    return_id = shop.take_back(sale_id, "2027-01-12", 2).int_at("id")
    expect shop.buy("2027-01-01", 4, "4").int_at("corrections") == 2
    expect shop.cost_of(sale_id) == "6.00" and shop.cost_of(return_id) == "3.00"
    expect shop.totals() == "24.00 3.00 21.00"
  })
}

// ## Voids

test "a mistyped purchase is entered again and voided, and its closed month stays as it was" {
  with_shop(shop => {
    _ = shop.buy("2027-01-05", 10, "200")
    _ = shop.sell("2027-01-10", 5, "25")
    _ = shop.close("2027-01")
    expect shop.void(1).text_at("code") == "out_of_stock"

    id = shop.buy("2027-01-05", 10, "20").int_at("id")
    expect shop.accountant.post("/entries/1/void", "").status() == 403
    expect fields(shop.void(1), "cost voided_by corrections") == "0.00 2 2"
    expect shop.void(1).text_at("code") == "already_void" and shop.void(id + 1).status() == 404

    expect shop.totals() == "20.00 10.00 10.00"
    expect shop.figures("2027-01") == "0.00 200.00 100.00 100.00 25.00 -75.00"
    expect shop.figures("2027-02") == "100.00 -180.00 -90.00 10.00 0.00 90.00"
    expect shop.explanations("entry_id=2")[0].starts_with(
      "On 2027-03-01, purchase 1 (10 units on 2027-01-05) was voided. That changed the cost of sale 2"
    )
  })
}

test "a sale can be voided once its returns are, and then has no more of them" {
  with_shop(shop => {
    _ = shop.buy("2027-01-05", 10, "20")
    _ = shop.sell("2027-01-10", 5, "25")
    _ = shop.take_back(2, "2027-01-11", 5)
    expect shop.void(3).status() == 200
    expect fields(shop.take_back(2, "2027-01-11", 4), "id amount") == "4 20.00"
    expect shop.void(2).text_at("code") == "not_with_customer"
    expect shop.void(4).status() == 200 and shop.void(2).status() == 200
    expect shop.take_back(2, "2027-01-11", 1).text_at("field") == "sale_id"
    expect shop.margins("2027-01") == "1 0.00 0.00 0.00 0.00 3"
    expect shop.totals() == "20.00 0.00 20.00"
  })
}

test "a return whose goods were sold again can only be voided after that sale" {
  with_one_sale(shop => {
    expect fields(shop.take_back(2, "2026-02-12", 3), "id amount cost") == "3 60.00 30.00"
    expect fields(shop.sell("2026-02-14", 9, "180.00"), "id cost") == "4 90.00"

    for (id, code, message) in [
      (3, "out_of_stock", "too little would be in stock on 2026-02-14 for a sale of 9"),
      (2, "not_with_customer", "the customer wouldn't have 3 of that sale to return on 2026-02-12"),
    ] {
      refusal = shop.void(id)
      expect_conflict(refusal, code)
      expect refusal.text_at("error") == message
    }

    expect shop.void(4).status() == 200 and shop.void(3).status() == 200
    expect shop.rice_on_hand() == "6 60.00"
  })
}

// ## In the database

test "the database ties a product's totals to its postings, and to what its purchases cost" {
  with_closed_january(() => {
    // In each of these, purchase cost still equals the cost of sales plus the value on hand.
    rule = "totals_are_what_was_posted"
    dearer_lot: sql.Statement = "update lot set cost = cost + 1"
    bought_more: sql.Statement = "update product set purchased = purchased + 1 where id = 1"
    sold_less: sql.Statement = "update product set cost_of_sales = cost_of_sales - 1 where id = 1"
    expect refusal_of([dearer_lot, sold_less]) == rule
    expect refusal_of([dearer_lot, bought_more]) == rule
    expect refusal_of([posting_of(2, purchased: 1)]) == rule
    expect refusal_of([posting_of(2, cost_of_sales: 1)]) == rule
    expect refusal_of([dearer_lot, bought_more, posting_of(2, purchased: 1)]) == rule
    expect refusal_of(["update entry set voided_at = now() where id = 1"]) == rule
    expect refusal_of([
      """
        insert into entry (kind, product_id, date, units, amount, recorded_by)
        values ('purchase', 2, '2027-02-01', 1, 1, 2)
        """,
    ]) == rule

    expect refusal_of([dearer_lot, sold_less, "update tally set posted_cost_of_sales = 7"])
      == no_writing_the_tally
    expect refusal_of([dearer_lot, sold_less, posting_of(2, cost_of_sales: -1)]) == "accepted"
  })
}

test "the tally starts from the books that are there already" {
  with_older_database(:before_the_tally, [books_before_the_tally], () => {
    shop = new_shop()
    expect shop.sell("2027-01-11", 1, "5").status() == 201
    expect shop.buy("2027-01-11", 1, "3", product: 2).status() == 201
    expect shop.totals() == "43.00 12.00 31.00"
  })
}

fn return_of(
  units: Int,
  refund: Int,
  sale_id: Int = 2,
  customer: Int = 1,
  product: Int = 1,
  day: Int = 10,
) -> sql.Statement {
  date = Date { year: 2027, month: 1, day }
  """
    insert into entry (kind, product_id, date, units, amount, customer_id, sale_id, recorded_by)
    values ('customer_return', {product}, {date}, {units}, {refund}, {customer}, {sale_id}, 2)
    """
}

test "the database refuses a return of more than the customer has, or has paid for" {
  with_closed_january(() => {
    rule = "return_is_within_its_sale"
    for wrong in [
      return_of(5, 20),
      return_of(4, 21),
      return_of(1, 5, sale_id: 3),
      return_of(1, 5, customer: 2),
      return_of(1, 5, product: 2),
      return_of(1, 5, day: 9),
    ] {
      expect refusal_of([wrong]) == rule
    }

    expect refusal_of([return_of(4, 20)]) == "accepted"
  })
}
