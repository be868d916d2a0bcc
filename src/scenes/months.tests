// Closing months, and what their reports say.
import keys
import sql
import tasks
import server/db
import server/scenarios
import server/test_db
import ./helpers {
  expect_conflict, expect_to_close_first, no_truncating, posting_of, refusal_of, test_keys,
  while_held, with_closed_january, with_last_year, with_shop,
}

with scenarios
with Keys, keys.KeyChecks = test_keys()

// ## Closing

test "the accountant closes a month once it has ended, with those before it" {
  with_shop(shop => {
    expect shop.accountant.get("/months").json_at("closed_through") == "null"
    expect shop.clerk.post("/months/2027-01/close", "").status() == 403
    expect shop.close("2027-03").text_at("code") == "not_ended"
    expect shop.close("2027-13").status() == 404
    expect shop.close("2027-01").status() == 200
    for month in ["2027-01", "2026-12"] {
      expect shop.close(month).text_at("code") == "already_closed"
      expect shop.accountant.get("/months/{month}").json_at("is_closed") == "true"
    }

    expect shop.accountant.get("/months/2027-02").json_at("is_closed") == "false"
    expect shop.accountant.get("/months").text_at("closed_through") == "2027-01"
  })
}

test "a correction to a closed month lands in the first open one" {
  with_shop(shop => {
    _ = shop.buy("2026-12-05", 20, "40")
    _ = shop.sell("2026-12-10", 5, "25")
    _ = shop.sell("2027-03-01", 5, "25")
    for month in ["2026-12", "2027-01"] { expect shop.close(month).status() == 200 }
    expect shop.figures("2026-12") == "0.00 40.00 10.00 30.00 25.00 15.00"

    _ = shop.buy("2026-12-01", 7, "7")
    expect shop.figures("2026-12") == "0.00 40.00 10.00 30.00 25.00 15.00"
    expect shop.figures("2027-01") == "30.00 0.00 0.00 30.00 0.00 0.00"
    expect shop.figures("2027-02") == "30.00 7.00 -5.00 42.00 0.00 5.00"
    expect shop.figures("2027-03") == "42.00 0.00 8.00 34.00 25.00 17.00"
  })
}

test "a month doesn't change after its closing is answered, though clerks are at work" {
  closer = each(0, 2, 4)
  with_shop(shop => {
    _ = shop.buy("2027-01-05", 20, "40")
    _ = shop.sell("2027-01-10", 5, "25")
    seen = tasks.map_index(5, i => {
      if i == closer {
        expect shop.close("2027-01").status() == 200
      } else {
        expect shop.buy("2027-01-01", 1, "1").status() == 201
      }

      shop.figures("2027-01")
    })

    expect shop.figures("2027-01") == seen[closer]
    expect shop.totals() == "44.00 6.00 38.00"
  })
}

test "a month that has entries is only closed by name, even if they're void" {
  with_last_year(shop => {
    expect_to_close_first(shop.close("2026-12"), "2026-02")
    expect shop.closed_through() == "null"
    expect_conflict(shop.close("2027-01"), "not_ended")
    expect shop.close("2026-02").status() == 200
    expect_conflict(shop.close("2026-01"), "already_closed")

    expect_to_close_first(shop.close("2026-12"), "2026-03")
    expect shop.void(3).status() == 200
    expect_to_close_first(shop.close("2026-12"), "2026-03")
    for month in ["2026-03", "2026-12"] { expect shop.close(month).status() == 200 }
  })
}

test "a month that has only a correction is only closed by name" {
  with_last_year(shop => {
    for month in ["2026-02", "2026-03"] { expect shop.close(month).status() == 200 }
    expect shop.amend(1, `"amount":110.00`).status() == 200
    expect shop.margin("2026-04", 1) == "-4.00"
    expect_to_close_first(shop.close("2026-05"), "2026-04")
    expect shop.close("2026-04").status() == 200
  })
}

test "a month whose only entry was free, and has moved out, is only closed by name" {
  with_shop(shop => {
    _ = shop.buy("2026-10-05", 1, "0")
    expect shop.amend(1, `"date":"2026-12-05"`).status() == 200
    expect_to_close_first(shop.close("2026-12"), "2026-10")
  })
}

test "a closing doesn't pass over a month whose first entry is being saved at that moment" {
  with_shop(shop => {
    // This holds up the purchase after it has taken its turn.
    while_held("lock lot in share mode", 10s, () => tasks.each_index(2, task => {
      if task == 0 {
        expect shop.buy("2026-10-05", 1, "1").int_at("corrections") == 0
      } else {
        _ = tasks.sleep(1s)
        expect_to_close_first(shop.close("2026-12"), "2026-10")
      }
    }))

    expect shop.closed_through() == "null"
  })
}

// ## Margins

test "margins are by customer, net of returns, and set closed months' corrections apart" {
  with_shop(shop => {
    _ = shop.buy("2027-01-05", 20, "40")
    deli_sale = shop.sell("2027-01-10", 5, "25").int_at("id")
    _ = shop.sell("2027-01-11", 4, "24", customer: 2)
    _ = shop.take_back(deli_sale, "2027-01-12", 1)
    _ = shop.sell("2027-02-01", 1, "7", customer: 2)
    _ = shop.close("2027-01")
    january = "1 20.00 8.00 12.00 0.00 0, 2 24.00 8.00 16.00 0.00 0"
    expect shop.margins("2027-01") == january

    _ = shop.buy("2027-01-02", 20, "20")
    expect shop.margins("2027-01") == january
    expect shop.margins("2027-02") == "1 0.00 -4.00 4.00 4.00 2, 2 7.00 -3.00 10.00 4.00 2"
    expect shop.margins("2027-03") == ""
    expect shop.accountant.get("/months/2027-02/margins").text_at("items.1.name") == "Cafe"
    expect shop.clerk.get("/months/2027-02/margins").status() == 403
  })
}

// ## In the database

test "the database itself refuses to change a closed month, or to lose a cent" {
  with_shop(shop => {
    _ = shop.buy("2027-01-05", 20, "40")
    _ = shop.close("2027-01")
    with db.Pool = db.new_pool(), db.Db = test_db.of_scene() {
      expect db.execute("update posting set purchased = 41") fails _
      expect db.execute("delete from posting") fails _
      expect db.execute(posting_of(1, month: "2027-01")) fails _
      expect db.execute("update books set closed_through = '2026-12'") fails _
      expect db.execute("update books set closed_through = null") fails _
      expect db.execute("update lot set cost = 39.99") fails _
      expect db.execute("update product set cost_of_sales = 0.01") fails _
      expect db.execute(posting_of(1, month: "2027-02")) == 1
    }
  })
}

test "the database refuses each other way to reopen or rewrite a closed month" {
  with_closed_january(() => {
    expect refusal_of(["delete from books", "insert into books (id) values (1)"])
      == "books_are_never_deleted"
    expect refusal_of(["truncate books"]) == no_truncating
    expect refusal_of(["truncate entry cascade"]) == no_truncating
    expect refusal_of(["update entry set date = '2027-01-09' where id = 2"])
      == "entry_is_only_voided_or_restated"
    expect refusal_of(["update entry set reference = 'DN 7' where id = 1"])
      == "entry_is_only_voided_or_restated"
    expect refusal_of([
      "update entry set voided_at = now() where id = 3",
      "update entry set voided_at = null where id = 3",
    ]) == "entry_is_only_voided_or_restated"
    expect refusal_of(["update books set closed_through = '2027-02'"]) == "accepted"
  })
}

test "no row that a closed month's reports show can give its place to another" {
  // Each table's row is either deleted and put back, or moved aside for another.
  way = each(0..8)
  replacement: sql.Statement = match way {
    0 => "with gone as (delete from books returning id) insert into books select id from gone"
    1 => "update books set id = 2"
    2 => """
      with gone as (delete from customer where id = 1 returning id)
      insert into customer select id, 'Other' from gone
      """
    3 => """
      with moved as (update customer set id = 9 where id = 1 returning id)
      insert into customer select 1, 'Other' from moved
      """
    4 => """
      with gone as (delete from entry where id = 2 returning *)
      insert into entry (id, kind, product_id, date, units, amount, customer_id, recorded_by)
      select 2, kind, product_id, date, units + 1, amount, customer_id, recorded_by from gone
      """
    5 => """
      with moved as (update entry set id = 9 where id = 2 returning *)
      insert into entry (id, kind, product_id, date, units, amount, customer_id, recorded_by)
      select 2, kind, product_id, date, units + 1, amount, customer_id, recorded_by from moved
      """
    6 => """
      with gone as (delete from posting where id = 2 returning *)
      insert into posting
      select 2, '2027-02', own_month, reason, entry_id, cause_id, customer_id, 0, 0, 0, before, after
      from gone
      """
    else => "update posting set id = 9 where id = 2"
  }

  with_closed_january(() => {
    // A mistake in one of the statements would have some other code.
    refusal = refusal_of([replacement])
    expect refusal != "accepted" and not refusal.starts_with("code 42")
    if way == 2 { expect refusal == "customer_is_never_deleted" }
  })
}

test "the database refuses a closing that passes over a month with anything booked" {
  with_last_year(_ => {
    rule = "booked_month_is_closed_by_name"
    expect refusal_of(["update books set closed_through = '2026-03'"]) == rule
    expect refusal_of(["update books set closed_through = '2026-02'"]) == "accepted"
    expect refusal_of(["update books set closed_through = '2026-04'"]) == rule
    expect refusal_of(["update books set closed_through = '2026-03'"]) == "accepted"
    expect refusal_of(["update books set closed_through = '2026-12'"]) == "accepted"
  })
}
