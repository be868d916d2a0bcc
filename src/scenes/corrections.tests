// The list of corrections, and the words that explain each.
import json
import keys
import random
import sql
import server/scenarios
import ../ledger { Booking }
import ./helpers {
  add_account, fields, posting_of, refusal_of, refusal_to_amend, test_keys, with_closed_january,
  with_one_sale, with_shop,
}

with scenarios
with Keys, keys.KeyChecks = test_keys()

test "a late delivery's corrections say what changed, and why" {
  with_shop(shop => {
    _ = shop.buy("2027-01-05", 20, "40")
    _ = shop.sell("2027-01-10", 5, "25")
    _ = shop.sell("2027-02-10", 3, "15", customer: 2)
    _ = shop.close("2027-01")
    expect shop.explanations("").is_empty()

    late = `{"product_id":1,"date":"2027-01-02","units":6,"amount":18,"reference":"DN 7"}`
    expect shop.clerk.post("/purchases", late).int_at("corrections") == 3
    [delivery, january, february] = shop.explanations("cause_id=4") else panic("three corrections")
    cause = "On 2027-03-01, purchase 4 (6 units on 2027-01-02, DN 7) was entered."
    moved = "2027-01 was closed, so this is booked in 2027-02."
    expect delivery == "{cause} Purchase cost rose by 18.00. {moved}"
    expect january
      == "{cause} That changed the cost of sale 2 (5 units on 2027-01-10) "
        + "from 10.00 to 15.00. The margin fell by 5.00. {moved}"
    expect february
      == "{cause} That changed the cost of sale 3 (3 units on 2027-02-10) "
        + "from 6.00 to 7.00. The margin fell by 1.00."

    expect shop.explanations("own_month=2027-01") == [delivery, january]
    expect shop.explanations("month=2027-02&customer_id=2") == [february]
    expect shop.explanations("month=2027-01").is_empty()
      and shop.explanations("cause_id=1").is_empty()

    one = shop.accountant.get("/corrections?entry_id=2")
    names = "reason margin cause.id goods_before.0.purchase_id goods_after.0.purchase_id"
    expect fields(one, names, under: "items.0.") == `"recosted_by_entry" -5.00 4 1 4`
    expect shop.clerk.get("/corrections").status() == 403
  })
}

test "a sale that's entered after its month has closed is a correction" {
  with_shop(shop => {
    _ = shop.buy("2027-01-05", 20, "40")
    _ = shop.close("2027-01")
    _ = shop.sell("2027-01-10", 1, "5")
    expect shop.explanations("").join("")
      == "On 2027-03-01, sale 2 (1 unit on 2027-01-10) was entered. "
        + "The margin rose by 3.00. 2027-01 was closed, so this is booked in 2027-02."
    expect shop.margins("2027-02") == "1 5.00 2.00 3.00 3.00 1"
  })
}

test "a return that's entered after its month has closed is a correction" {
  with_one_sale(shop => {
    _ = shop.close("2026-02")
    back = shop.take_back(2, "2026-02-12", 1)
    expect back.status() == 201 and back.int_at("id") == 3
    expect shop.margin("2026-02", 1) == "40.00"
    expect shop.margins("2026-03") == "1 -20.00 -10.00 -10.00 -10.00 1"

    expect shop.accountant.get("/corrections").text_at("items.0.reason") == "entered_late"
    expect shop.explanations("") == [
      "On 2027-01-07, return 3 (1 unit on 2026-02-12) was entered. The margin fell by 10.00. "
        + "2026-02 was closed, so this is booked in 2026-03.",
    ]
  })
}

// A correction to sale 2, with this many purchases in its goods before, and as many after.
fn correction_with(purchases: Int) -> sql.Statement {
  posting_of(2, "recosted_by_entry", cause_id: 1, purchases: purchases)
}

test "a correction goes on describing entries as they were when it was made" {
  with_closed_january(() => {
    for reference in ["A", "B", "C"] {
      expect refusal_of([correction_with(1)]) == "accepted"
      changes = json.object().put("reference", reference).finish()
      for id in [2, 1] { expect refusal_to_amend(id, changes) == "accepted" }
    }

    listed = add_account("bo", "accountant").get("/corrections?entry_id=2")
    expect not listed.json_at("items.0").contains("reference")
    expect fields(
      listed,
      "1.entry.reference 2.entry.reference 2.cause.reference 4.cause.reference 5.entry.reference",
      under: "items.",
    ) == `"A" "A" "A" "B" "C"`
  })
}

test "corrections of any size are all listed, and a page is only large if one correction is" {
  var rng = random.new(u64(each(0..3)))
  sizes = List.filled_by(8, _ => [1, 3000, 6000, 15_000][rng.below(4)] + rng.below(100))
  with_shop(shop => {
    _ = shop.buy("2027-01-05", 20, "40")
    _ = shop.sell("2027-01-10", 5, "25")
    for size in sizes { expect refusal_of([correction_with(size)]) == "accepted" }

    var listed = List<Int>(), after = ""
    loop {
      reply = shop.accountant.get("/corrections?after={after}")
      page = json.parse(reply.body)
      items = page.at("items").decode<List<Booking>>()
      expect items.size == 1 or reply.body.size < 1_500_000
      listed.append(items.map(item => item.goods_after.size))
      after = page.at("next").opt_text() else break
    }

    expect listed == sizes
  })
}
