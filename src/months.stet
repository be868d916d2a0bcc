// The accountant closes months, and reads their figures. Those are sums of postings, and a closed
// month gets no more of them.
import error
import format
import json { Json }
import sql { Row }
import time { YearMonth }
import server/db { Page, Tx }
import server/http
import server/row
import ./access { Accountant }
import ./limits { Paging }
import ./portions { Money }
import ./queueing
import ./routes
import ./spelling { spelled_month }

pub fn add_routes(edit router: http.Router<Text>) {
  routes.query(edit router, "GET /months", show_closing)
  routes.query(edit router, "GET /months/:month", show_month)
  routes.query(edit router, "GET /months/:month/margins", list_margins)
  queueing.add_change(edit router, "POST /months/:month/close", close)
}

data Closing { closed_through: YearMonth? }
Closing is Json { writes_null = true }

fn show_closing(_: Accountant, edit tx: Tx) -> Closing {
  Closing { closed_through: access.closed_through(edit tx) }
}

// Earlier months that have nothing booked are closed with it.
fn close(accountant: Accountant, edit tx: Tx, month: YearMonth) -> Closing {
  if month >= time.date(Clock.now()).year_month() {
    fail error.conflict("that month hasn't ended", code: "not_ended")
  }

  // The postings are read under the lock, so they include those of a change that this waited for.
  turn = access.take_closing_turn(edit tx, accountant)
  var earlier = accountant.postings().where("month < {month}")
  if turn.closed_through is some(closed) {
    if month <= closed {
      fail error.conflict("that month is closed already", code: "already_closed")
    }

    earlier = earlier.where("month > {closed}")
  }

  if tx.one<YearMonth>("select month from {earlier} order by month limit 1") is some(booked) {
    fail error.conflict("close {spelled_month(booked)} first", code: "earlier_month_open")
  }

  tx.must_change("update {turn.books()} set closed_through = {month} where id = 1")
  Closing { closed_through: month }
}

data Figures is Json, Row {
  opening_value: Money,
  purchased: Money,
  cost_of_sales: Money,
  closing_value: Money,
  revenue: Money,
  margin: Money,
}

data MonthReport is Json { month: YearMonth, is_closed: Bool, figures: format.Flat<Figures> }

fn show_month(accountant: Accountant, edit tx: Tx, month: YearMonth) -> MonthReport {
  is_closed = access.closed_through(edit tx) is some(closed) and month <= closed
  figures = row.required(tx.one<Figures>("""
    select
      coalesce(sum(purchased - cost_of_sales) filter (where month < {month}), 0) as opening_value,
      coalesce(sum(purchased) filter (where month = {month}), 0) as purchased,
      coalesce(sum(cost_of_sales) filter (where month = {month}), 0) as cost_of_sales,
      coalesce(sum(purchased - cost_of_sales), 0) as closing_value,
      coalesce(sum(revenue) filter (where month = {month}), 0) as revenue,
      coalesce(sum(revenue - cost_of_sales) filter (where month = {month}), 0) as margin
    from {accountant.postings()}
    where month <= {month}
    """))
  MonthReport { month, is_closed, figures: format.Flat(figures) }
}

// `margin` includes `margin_from_closed_months`, which is what corrections to those have added.
data CustomerMargin is Json, Row {
  customer_id: Int,
  name: Text,
  revenue: Money,
  cost_of_sales: Money,
  margin: Money,
  margin_from_closed_months: Money,
  corrections: Int,
}

// A closed month has the names that it was closed with.
fn list_margins(
  accountant: Accountant,
  edit tx: Tx,
  month: YearMonth,
  paging: Paging,
) -> Page<CustomerMargin> {
  rows: sql.Rows<CustomerMargin> = """
    select customer.id as customer_id,
      coalesce((
        select closed_name.name from {accountant.closed_names()}
        where closed_name.month = {month} and closed_name.customer_id = customer.id), name) as name,
      sum(revenue) as revenue,
      sum(cost_of_sales) as cost_of_sales,
      sum(revenue - cost_of_sales) as margin,
      coalesce(sum(revenue - cost_of_sales) filter (where own_month < month), 0)
        as margin_from_closed_months,
      count(*) filter (where reason <> 'entered') as corrections
    from {accountant.postings()} join {access.customers()} on customer.id = customer_id
    where month = {month}
    group by customer.id, name
    """
  tx.page<CustomerMargin>(rows, "customer_id", paging.page())
}
