// The earliest and the latest date that an entry or an amendment may have.
import keys
import random
import server/scenarios
import ./helpers {
  Sample, Shop, expect_bad, expect_early, expect_to_close_first, for_each_route, new_shop,
  test_keys, with_last_year, with_one_sale,
}
import ./older_databases { books_with_an_early_date, with_older_database }

with scenarios
with Keys, keys.KeyChecks = test_keys()

test "a date may be tomorrow's once that has begun somewhere, but no later" {
  with_one_sale(shop => {
    expect shop.buy("2027-01-08", 1, "1").status() == 201
    for reply in [
      shop.buy("2027-01-09", 1, "1"),
      shop.sell("2027-01-09", 1, "1"),
      shop.take_back(2, "2027-01-09", 1),
      shop.amend(1, `"date":"2027-01-09"`),
    ] {
      expect_bad(reply, "date")
      expect reply.text_at("code") == "future_date"
    }
  })
}

test "a date before 2000 is refused, but not in a filter or a report" {
  with_last_year(shop => {
    for date in ["0026-12-20", "1999-12-31"] { expect_early(shop.buy(date, 4, "200")) }
    expect_early(shop.sell("1999-12-31", 1, "20"))
    expect_early(shop.take_back(2, "1999-12-31", 1))
    expect_early(shop.amend(1, `"date":"1999-12-31"`))
    expect shop.cost_of(2) == "40.00"

    oldest = shop.buy("2000-01-01", 4, "200")
    expect oldest.status() == 201 and oldest.int_at("corrections") == 1
    expect shop.cost_of(2) == "200.00"
    expect shop.clerk.get("/entries?from=0001-01-01").int_at("items.size") == 4
    expect shop.figures("0026-12") == "0.00 0.00 0.00 0.00 0.00 0.00"
  })
}

test "every write that takes a date refuses one that's early, whatever else it would do" {
  set_time_limit(5m)
  for_each_route((_, _, good) => {
    if not good.body.contains("2026-03-05") { return }

    var rng = random.new(u64(good.body.size))
    years = [0, 1, 26, 202, 1026, 1999] + List.filled_by(6, _ => rng.below(2000))
    for at, year in years {
      date = "{year.zero_pad(4)}-{["01-01", "12-31"][at % 2]}"
      expect_early(Sample { ..good, body: good.body.replace("2026-03-05", date) }.refusal())
    }

    // These books can't have a sale or a return so long ago, but its date is no slip.
    first = Sample { ..good, body: good.body.replace("2026-03-05", "2000-01-01") }
    expect first.send().status() == if good.path == "/purchases" { 201 } else { 409 }
  })
}

fn with_an_early_date(scene: fn(Shop)) {
  with_older_database(:before_early_dates, [books_with_an_early_date], () => scene(new_shop()))
}

test "an early date that's saved already can be amended, and its month closed" {
  with_an_early_date(shop => {
    expect shop.cost_of(2) == "200.00"
    kept = shop.amend(4, `"amount":120.00`)
    expect kept.text_at("date") == "0026-12-20" and shop.cost_of(2) == "120.00"
    expect_early(shop.amend(4, `"date":"0026-12-20"`))
    expect shop.amend(4, `"date":"2026-12-20"`).status() == 200 and shop.cost_of(2) == "40.00"

    expect_to_close_first(shop.close("2026-02"), "0026-12")
    for month in ["0026-12", "2026-02"] { expect shop.close(month).status() == 200 }
  })
}

test "an entry that's saved already with an early date can be voided" {
  with_an_early_date(shop => {
    expect shop.void(4).status() == 200 and shop.cost_of(2) == "40.00"
  })
}
