// Putting an entry right, and the record of what it said before.
import json
import keys
import tasks
import server/scenarios
import server/test_db
import ../ledger { all_months }
import ./helpers {
  Shop, add_account, admin, amendment_of, expect_bad, expect_conflict, fields, new_shop,
  no_truncating, posting_of, refusal_of, refusal_to_amend, restatement_of, test_keys,
  while_books_are_held, with_closed_january, with_shop,
}
import ./older_databases { books_before_amendments, with_older_database }

with scenarios
with Keys, keys.KeyChecks = test_keys()

// ## What an amendment changes

test "an amended price leaves each sale in its place" {
  with_shop(shop => {
    _ = shop.buy("2026-11-02", 10, "100")
    _ = shop.buy("2026-11-02", 10, "200")
    for customer in 1..=2 { _ = shop.sell("2026-11-10", 10, "300", customer) }

    purchase = shop.amend(1, `"amount":110.00`, "Invoice 88")
    expect purchase.status() == 200
    expect fields(purchase, "id amount cost goods.0.cost corrections") == "1 110.00 110.00 110.00 2"
    expect shop.cost_of(3) == "110.00" and shop.explanations("entry_id=4").is_empty()

    cause = "On 2027-03-01, purchase 1 (10 units on 2026-11-02) was amended. "
      + `Its amount went from 100.00 to 110.00. The note says "Invoice 88".`
    expect shop.explanations("cause_id=1") == [
      "{cause} Purchase cost rose by 10.00.",
      "{cause} That changed the cost of sale 3 (10 units on 2026-11-10) from 100.00 to 110.00. "
        + "The margin fell by 10.00.",
    ]

    expect fields(shop.amend(3, `"amount":310.00`), "cost corrections") == "110.00 1"
    expect shop.margin("2026-11", 1) == "200.00" and shop.margin("2026-11", 2) == "100.00"
    for same in [`"amount":310.00`, `"date":null,"units":10,"reference":null`, ""] {
      again = shop.amend(3, same)
      expect again.status() == 200 and again.int_at("corrections") == 0
    }

    expect shop.record_of(3) == [`{"amount":300.00} {"amount":310.00}`]
  })
}

test "a sale that goes to another customer takes its returns along" {
  with_shop(shop => {
    _ = shop.buy("2026-11-02", 10, "100")
    _ = shop.sell("2026-11-10", 4, "80")
    _ = shop.take_back(2, "2026-12-03", 1)
    _ = shop.close("2026-11")

    expect shop.amend(2, `"customer_id":2`).int_at("corrections") == 4
    expect shop.margins("2026-11") == "1 80.00 40.00 40.00 0.00 0"
    deli = "1 -80.00 -40.00 -40.00 -40.00 2"
    expect shop.margins("2026-12") == "{deli}, 2 60.00 30.00 30.00 40.00 2"
    listed = shop.clerk.get("/entries?customer_id=2")
    expect fields(listed, "size 0.id 1.id", under: "items.") == "2 2 3"

    cause = "On 2027-03-01, sale 2 (4 units on 2026-11-10) was amended. "
      + `Its customer went from 1 (Deli) to 2 (Cafe). The note says "Slip".`
    late = "2026-11 was closed, so this is booked in 2026-12."
    expect shop.explanations("month=2026-12").map(words => words.trim_prefix("{cause} This ")) == [
      "takes the old figures of sale 2 out of 2026-11 for customer 1. The margin fell by 40.00. {late}",
      "puts the new figures of sale 2 into 2026-11 for customer 2. The margin rose by 40.00. {late}",
      "takes the old figures of return 3 out of 2026-12 for customer 1. The margin rose by 10.00.",
      "puts the new figures of return 3 into 2026-12 for customer 2. The margin fell by 10.00.",
    ]

    _ = shop.void(3)
    expect shop.margins("2026-12") == "{deli}, 2 80.00 40.00 40.00 40.00 3"
  })
}

test "a sale's date takes it to another month, and keeps its place in the order of entry" {
  with_shop(shop => {
    _ = shop.buy("2026-10-02", 10, "100")
    _ = shop.buy("2026-10-03", 10, "200")
    _ = shop.sell("2026-10-30", 10, "300")
    _ = shop.sell("2026-11-05", 10, "300", customer: 2)
    _ = shop.close("2026-10")

    expect fields(shop.amend(3, `"date":"2026-12-01"`), "cost corrections") == "200.00 3"
    expect shop.cost_of(4) == "100.00" and shop.margin("2026-11", 2) == "200.00"
    expect all_months[..3].map(month => shop.margin(month, 1)).join(" ") == "200.00 -200.00 100.00"

    expect fields(shop.amend(3, `"date":"2026-11-05"`), "cost corrections") == "100.00 3"
    expect all_months[..3].map(month => shop.margin(month, 1)).join(" ") == "200.00 0.00 0.00"
    expect shop.margin("2026-11", 2) == "100.00"
  })
}

test "a purchase's date moves its lot, and an amendment is judged whole" {
  with_shop(shop => {
    _ = shop.buy("2026-11-02", 10, "100")
    _ = shop.buy("2026-11-03", 10, "200")
    _ = shop.sell("2026-11-10", 10, "300")

    expect shop.amend(1, `"date":"2026-12-01"`).int_at("corrections") == 3
    expect shop.cost_of(3) == "200.00"
    expect shop.figures("2026-11") == "0.00 200.00 200.00 0.00 300.00 100.00"
    expect shop.figures("2026-12") == "0.00 100.00 0.00 100.00 0.00 0.00"
    expect shop.clerk.get("/products/1/lots").json_at("items")
      == `[{"purchase_id":1,"bought_on":"2026-12-01","units":10,"cost":100.00}]`

    for (id, changes) in [(2, `"units":9`), (2, `"date":"2026-11-11"`), (3, `"units":15`)] {
      expect_conflict(shop.amend(id, changes), "out_of_stock")
    }

    expect test_db.rows("select * from amendment").size == 1
    expect shop.amend(3, `"units":15,"date":"2026-12-02"`).json_at("cost") == "250.00"
  })
}

// ## Refunds

fn Shop.refunds(self, ids: [Int]) -> Text {
  ids.map(id => @clerk.get("/entries/{id}").json_at("amount")).join(" ")
}

test "a sale's refunds are worked out again in the order they were entered" {
  with_shop(shop => {
    _ = shop.buy("2026-11-02", 3, "6")
    _ = shop.sell("2026-11-10", 3, "9")
    for date in ["2026-11-12", "2026-11-11"] { _ = shop.take_back(2, date, 1) }
    _ = shop.sell("2026-11-13", 2, "8", customer: 2)

    expect shop.amend(2, `"amount":10.00`).int_at("corrections") == 3
    expect shop.refunds([3, 4]) == "3.33 3.34" and shop.margin("2026-11", 1) == "1.33"
    expect shop.explanations("entry_id=4")[0].ends_with(
      "That changed the refund of return 4 (1 unit on 2026-11-11) from 3.00 to 3.34. "
        + "The margin fell by 0.34."
    )

    expect_conflict(shop.amend(2, `"units":1`), "not_with_customer")
    expect_conflict(shop.amend(2, `"date":"2026-11-12"`), "before_sale")
    expect_conflict(shop.amend(3, `"date":"2026-11-14"`), "out_of_stock")

    expect fields(shop.amend(3, `"units":2`), "amount corrections") == "6.67 2"
    expect shop.refunds([3, 4]) == "6.67 3.33"
    expect shop.record_of(3) == [`{"units":1} {"units":2}`] and shop.record_of(4).is_empty()
    expect shop.margins("2026-11").starts_with("1 0.00 0.00 ")
  })
}

test "amending a date or a customer changes no refund, and a void return stays as it was" {
  with_shop(shop => {
    _ = shop.buy("2026-11-02", 9, "9")
    _ = shop.sell("2026-11-10", 3, "10")
    for date in ["2026-11-11", "2026-11-20"] { _ = shop.take_back(2, date, 1) }
    _ = shop.void(3)

    // On its own, return 4 would now refund 3.33.
    expect shop.amend(4, `"date":"2026-11-21","units":1`).int_at("corrections") == 1
    moved = shop.amend(2, `"date":"2026-11-15","customer_id":2,"units":3,"amount":10`)
    expect moved.int_at("corrections") == 4 and shop.refunds([3, 4]) == "3.33 3.34"

    expect shop.amend(2, `"units":1`).status() == 200 and shop.refunds([3, 4]) == "3.33 10.00"
    expect shop.clerk.get("/entries/3").int_at("customer_id") == 1
  })
}

// ## Closed months

// Amends purchase 3 of the books that `books_before_amendments` describes.
fn amend_november(shop: Shop) {
  november = shop.all_about("2026-11")
  expect november[2].contains("purchase 3 (6 units on 2026-11-02, DN 7) was entered.")

  expect shop.amend(3, `"units":4,"amount":16,"reference":"DN 8"`).int_at("corrections") == 2
  expect shop.cost_of(2) == "18.00" and shop.all_about("2026-11") == november
  expect shop.figures("2026-12") == "43.00 -2.00 3.00 38.00 0.00 -3.00"
  expect shop.explanations("month=2026-12")[0]
    == "On 2027-03-01, purchase 3 (4 units on 2026-11-02, DN 8) was amended. "
      + "Its units went from 6 to 4, and its amount went from 18.00 to 16.00, "
      + `and its reference went from "DN 7" to "DN 8". The note says "Slip". `
      + "Purchase cost fell by 2.00. 2026-11 was closed, so this is booked in 2026-12."
}

test "an amendment changes no figure or word of a closed month" {
  with_shop(shop => {
    _ = shop.buy("2026-11-05", 20, "40")
    _ = shop.sell("2026-11-10", 5, "25")
    late = `{"product_id":1,"date":"2026-11-02","units":6,"amount":18,"reference":"DN 7"}`
    _ = shop.clerk.post("/purchases", late)
    _ = shop.close("2026-11")
    amend_november(shop)
  })
}

test "an amendment changes no figure or word of a month that an older build closed" {
  with_older_database(
    :before_amendments,
    [books_before_amendments],
    () => amend_november(new_shop()),
  )
}

// ## Refusals, and the record

test "an amendment that makes no sense is refused, and leaves nothing behind" {
  with_shop(shop => {
    _ = shop.buy("2026-11-02", 10, "100")
    _ = shop.sell("2026-11-10", 4, "80")
    for _ in 0..2 { _ = shop.take_back(2, "2026-11-12", 2) }
    _ = shop.void(4)

    expect_bad(shop.clerk.post("/entries/1/amend", `{"units":11}`), "note")
    for note in ["", " \u{a0}", "é".repeat(201)] {
      expect_bad(shop.amend(1, `"units":11`, note), "note")
    }

    for (id, field, value) in [
      (1, "units", "0"),
      (1, "units", "1000000001"),
      (1, "amount", "-1"),
      (1, "amount", "1000000000.01"),
      (1, "date", `"2027-03-02"`),
      (1, "reference", "\"{"x".repeat(201)}\""),
      (1, "product_id", "2"),
      (3, "sale_id", "2"),
      (1, "ammount", "1"),
      (3, "amount", "40"),
      (4, "amount", "40"),
      (1, "customer_id", "1"),
      (3, "customer_id", "1"),
    ] {
      expect_bad(shop.amend(id, "\"{field}\":{value}"), field)
    }

    // Postgres can't store this character.
    expect shop.amend(1, `"reference":"\u0000"`).status() == 400
    expect shop.amend(1, `"units":11`, "a\u{0}").status() == 400

    expect shop.amend(2, `"customer_id":9`).body
      == shop.sell("2026-11-10", 1, "1", customer: 9).body
    expect shop.amend(9, `"units":1`).status() == 404
    for other in [shop.accountant, admin()] {
      expect Shop { ..shop, clerk: other }.amend(1, `"units":11`).status() == 403
    }

    // Each of these also deserves the refusals that follow it.
    expect_conflict(shop.amend(4, `"date":"2026-11-01","units":9`), "already_void")
    expect_conflict(shop.amend(3, `"date":"2026-11-01","units":9`), "before_sale")
    expect_conflict(shop.amend(2, `"date":"2026-11-01","units":1`), "not_with_customer")
    expect_conflict(shop.amend(4, ""), "already_void")

    expect test_db.rows("select * from amendment").is_empty() and shop.explanations("").size == 1
    expect shop.amend(1, `"units":11`, "é".repeat(200)).status() == 200
  })
}

test "an entry's amendments say who changed what, when and why, and outlast its void" {
  with_shop(shop => {
    _ = shop.buy("2026-11-02", 10, "100")
    _ = shop.sell("2026-11-10", 4, "80")
    expect shop.record_of(2).is_empty() and shop.clerk.get("/entries/3/amendments").status() == 404

    scenarios.wait(2h)
    other = Shop { ..shop, clerk: add_account("bo", "clerk") }
    _ = other.amend(2, `"reference":"A","units":4,"date":"2026-11-11"`, " Wrong day")
    _ = shop.amend(2, `"units":5,"amount":0,"customer_id":2`)
    _ = shop.amend(2, `"reference":""`)
    expect shop.void(2).status() == 200 and shop.totals() == "100.00 0.00 100.00"

    expect shop.record_of(2) == [
      `{"date":"2026-11-10","reference":null} {"date":"2026-11-11","reference":"A"}`,
      `{"units":4,"amount":80.00,"customer_id":1} {"units":5,"amount":0.00,"customer_id":2}`,
      `{"reference":"A"} {"reference":""}`,
    ]

    listed = admin().get("/entries/2/amendments")
    expect fields(listed, "0.amended_by 0.note 1.amended_by", under: "items.") == `4 " Wrong day" 2`
    expect listed.text_at("items.0.amended_at").starts_with("2027-03-01T11:0")
  })
}

test "clerks who amend an entry at once each keep their change, and a retry undoes nothing" {
  with_shop(shop => {
    _ = shop.buy("2026-11-02", 10, "100")
    keyed = Shop { ..shop, clerk: add_account("bo", "clerk") }.keyed()
    while_books_are_held(5s, () => tasks.each_index(2, task => {
      reply = if task == 0 { shop.amend(1, `"units":12`) } else { keyed.amend(1, `"amount":120`) }
      expect reply.status() == 200
    }))

    expect fields(shop.clerk.get("/entries/1"), "units amount") == "12 120.00"
    expect shop.record_of(1).size == 2 and shop.totals() == "120.00 0.00 120.00"

    _ = shop.amend(1, `"amount":130`)
    expect keyed.amend(1, `"amount":120`).status() == 200
    expect shop.record_of(1).size == 3 and shop.totals() == "130.00 0.00 130.00"
  })
}

// ## In the database

test "the database only changes an entry's details by a true and lasting record" {
  with_closed_january(() => {
    changes = `{"reference":"A"}`
    expect refusal_of([amendment_of(2), restatement_of(2, changes)])
      == "amendment_is_restated_and_posted"
    expect refusal_of([amendment_of(2), posting_of(2, "amended")])
      == "amendment_is_restated_and_posted"
    expect refusal_of([amendment_of(2), restatement_of(2, `{}`, lie: `{"units":6}`)])
      == "entry_is_restated"
    expect refusal_to_amend(2, changes, "update entry set units = 6 where id = 2")
      == "entry_is_only_voided_or_restated"
    expect refusal_to_amend(2, changes, "update entry set product_id = 2 where id = 2")
      == "entry_is_only_voided_or_restated"
    expect refusal_to_amend(2, changes, restatement_of(3, `{"units":2}`)) == "entry_is_restated"
    expect refusal_to_amend(1, changes, restatement_of(3, `{"amount":1}`)) == "entry_is_restated"

    for reference in ["A", "B", "A"] {
      expect refusal_to_amend(2, json.object().put("reference", reference).finish()) == "accepted"
    }

    // An amendment that's over can't be used again.
    expect refusal_of(["update entry set reference = 'B' where id = 2"])
      == "entry_is_only_voided_or_restated"
    expect refusal_of([restatement_of(3, `{"amount":1}`)]) == "entry_is_restated"

    expect refusal_of(["update amendment set note = 'Other'"]) == "amendment_is_never_changed"
    expect refusal_of([
      """
        with gone as (delete from amendment returning *)
        insert into amendment select after_posting_id, entry_id, 'Other', 1 from gone
        """,
    ]) == "amendment_is_never_deleted"
    expect refusal_of(["update restatement set before = '1'"]) == "restatement_is_never_changed"
    expect refusal_of(["delete from restatement"]) == "restatement_is_never_deleted"
    expect refusal_of(["truncate restatement"]) == no_truncating

    expect refusal_of(["update entry set voided_at = now() where id = 3"]) == "accepted"
    expect refusal_to_amend(3, changes) == "entry_is_only_voided_or_restated"
  })
}

test "the database refuses an amendment that leaves a return outside its sale, or loses a cent" {
  with_closed_january(() => {
    for (id, changes) in [
      (2, `{"date":"2027-01-12"}`),
      (2, `{"amount":4.99}`),
      (2, `{"customer_id":2}`),
      (3, `{"date":"2027-01-09"}`),
      (3, `{"units":6}`),
    ] {
      expect refusal_to_amend(id, changes) == "returns_stay_within_their_sale"
    }

    expect refusal_to_amend(1, `{"amount":40.01}`) == "totals_are_what_was_posted"
    to_cafe = `{"customer_id":2}`
    expect refusal_to_amend(2, to_cafe, restatement_of(3, to_cafe)) == "accepted"
  })
}
