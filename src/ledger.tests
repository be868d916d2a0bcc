// What the whole service should report, for the tests to compare with. Like the model that it's
// built on, it's written from SPEC.md and NOTES.md, and calls none of the program's code.
import json { Json }
import ./model { Event, Outcome, Part }

pub const all_months: List<Text> = ["2026-10", "2026-11", "2026-12", "2027-01", "2027-02"]

type Money = Decimal(2)

// An event and the rest of its paperwork. A return's revenue is negative.
pub data Paper { event: Event, product_id: Int, customer_id: Int?, revenue: Int }

// These have the fields of the service's replies.
pub data Goods is Json { purchase_id: Int, units: Int, cost: Money }
pub data Mention is Json { id: Int, product_id: Int, date: Text, units: Int }

pub data Booking is Json {
  explanation: Text,
  reason: Text,
  month: Text,
  own_month: Text,
  customer_id: Int?,
  entry: Mention,
  cause: Mention,
  purchased: Money,
  revenue: Money,
  cost_of_sales: Money,
  margin: Money,
  goods_before: List<Goods>,
  goods_after: List<Goods>,
}

pub data Figures is Json {
  is_closed: Bool,
  opening_value: Money,
  purchased: Money,
  cost_of_sales: Money,
  closing_value: Money,
  revenue: Money,
  margin: Money,
}

pub data Margin is Json {
  customer_id: Int,
  revenue: Money,
  cost_of_sales: Money,
  margin: Money,
  margin_from_closed_months: Money,
  corrections: Int,
}

pub data Ledger {
  papers: List<Paper> = [],  // those that aren't void
  first_open: Text = all_months[0],
  bookings: List<Booking> = [],
}

pub fn as_goods(parts: [Part]) -> List<Goods> {
  parts.map(part => Goods {
    purchase_id: part.purchase_id,
    units: part.units,
    cost: Money.units(part.cents),
  })
}

pub fn work_out(papers: [Paper], product_id: Int) -> Outcome? {
  model.work_out(papers.filter(paper => paper.product_id == product_id).map(paper => paper.event))
}

// Adds or voids `cause`, and returns how many corrections that takes, or none if it's refused.
pub fn Ledger.change(edit self, cause: Paper, is_void: Bool) -> Int? {
  others = @papers.filter(paper => paper != cause)
  papers = if is_void { copy others } else { others + [cause] }
  now = try work_out(papers, cause.product_id)
  was = work_out(@papers, cause.product_id) else panic("it was accepted")

  corrections_so_far = @corrections().size
  for paper in others + [cause] {
    id = paper.event.id
    if paper == cause or was.cents.get(id) != now.cents.get(id) {
      (before, after) = (as_goods(was.goods.get(id) else []), as_goods(now.goods.get(id) else []))
      @bookings.push(@booking(paper, cause, is_void, before, after))
    }
  }

  @papers = papers
  @corrections().size - corrections_so_far
}

fn Ledger.booking(
  self,
  paper: Paper,
  cause: Paper,
  is_void: Bool,
  before: [Goods],
  after: [Goods],
) -> Booking {
  own_month = "{paper.event.date.year_month()}"
  month = if own_month < @first_open { copy @first_open } else { copy own_month }
  (old_cost, new_cost) = (before.sum(goods => goods.cost), after.sum(goods => goods.cost))
  (purchased, cost_of_sales) = match paper.event.action {
    :buy(_) => (new_cost - old_cost, Money.units(0))
    :sell => (Money.units(0), new_cost - old_cost)
    :bring_back(_) => (Money.units(0), old_cost - new_cost)
  }

  revenue =
    Money.units(if paper != cause { 0 } else if is_void { -paper.revenue } else { paper.revenue })
  margin = revenue - cost_of_sales

  var words = "On 2027-03-01, {cause.described()} was {if is_void { "voided" } else { "entered" }}."
  if paper != cause {
    words += " That changed the cost of {paper.described()} from {old_cost} to {new_cost}."
  }

  words += if paper.event.action is :buy(_) {
    " Purchase cost {moved(purchased)}."
  } else {
    " The margin {moved(margin)}."
  }

  if month != own_month {
    words += " {own_month} was closed, so this is booked in {month}."
  }

  Booking {
    explanation: words,
    reason: reason(paper == cause, is_void, month != own_month),
    month,
    own_month,
    customer_id: paper.customer_id,
    entry: paper.mention(),
    cause: cause.mention(),
    purchased,
    revenue,
    cost_of_sales,
    margin,
    goods_before: before,
    goods_after: after,
  }
}

fn reason(is_own: Bool, is_void: Bool, is_late: Bool) -> Str {
  if not is_own {
    return if is_void { "recosted_by_void" } else { "recosted_by_entry" }
  }

  if is_void { "voided" } else if is_late { "entered_late" } else { "entered" }
}

fn moved(by_how_much: Money) -> Text {
  if by_how_much < 0 { return "fell by {-by_how_much}" }
  if by_how_much > 0 { "rose by {by_how_much}" } else { "is unchanged" }
}

fn Paper.mention(self) -> Mention {
  Mention { id: @event.id, product_id: @product_id, date: "{@event.date}", units: @event.units }
}

fn Paper.described(self) -> Text {
  noun = match @event.action {
    :buy(_) => "purchase"
    :sell => "sale"
    :bring_back(_) => "return"
  }

  "{noun} {@event.id} ({@event.units} unit{if @event.units == 1 { "" } else { "s" }} on {@event.date})"
}

// A refund is the units' share of what the customer has paid for those that they still have.
pub fn Ledger.refund(self, sale: Paper, units: Int) -> Int {
  returns = @papers.filter(paper => paper.event.action == :bring_back(sale.event.id))
  kept = sale.event.units - returns.sum(paper => paper.event.units)
  paid = sale.revenue + returns.sum(paper => paper.revenue)
  if units > kept { 0 } else { (2 * paid * units + kept) / (2 * kept) }
}

pub fn Ledger.corrections(self) -> List<Booking> {
  @bookings.filter(each => each.reason != "entered")
}

pub fn Ledger.figures(self, month: Str) -> Figures {
  booked = @bookings.filter(each => each.month == month)
  opening_value =
    @bookings.filter(each => each.month < month).sum(each => each.purchased - each.cost_of_sales)
  (purchased, cost_of_sales) =
    (booked.sum(each => each.purchased), booked.sum(each => each.cost_of_sales))
  Figures {
    is_closed: month < @first_open,
    opening_value,
    purchased,
    cost_of_sales,
    closing_value: opening_value + purchased - cost_of_sales,
    revenue: booked.sum(each => each.revenue),
    margin: booked.sum(each => each.margin),
  }
}

pub fn Ledger.margins(self, month: Str) -> List<Margin> {
  var margins = List<Margin>()
  for customer_id in 1..=2 {
    booked = @bookings.filter(each => each.month == month and each.customer_id == customer_id)
    if booked.is_empty() { continue }
    margins.push(Margin {
      customer_id,
      revenue: booked.sum(each => each.revenue),
      cost_of_sales: booked.sum(each => each.cost_of_sales),
      margin: booked.sum(each => each.margin),
      margin_from_closed_months: booked
        .filter(each => each.own_month != month)
        .sum(each => each.margin),
      corrections: booked.count(each => each.reason != "entered"),
    })
  }

  margins
}
