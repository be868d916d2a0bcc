// What the whole service should report, for the tests to compare with. Like the model that it's
// built on, it's written from SPEC.md, README.md and NOTES.md, and calls none of the program's
// code.
import json { Json }
import ./model { Event, Outcome, Part }

pub const all_months: List<Text> = ["2026-10", "2026-11", "2026-12", "2027-01", "2027-02"]

pub type Money = Decimal(2)

// An event and the rest of its paperwork. A return's revenue is negative.
pub data Paper {
  event: Event,
  product_id: Int,
  customer_id: Int?,
  revenue: Int,
  reference: Text? = none,
}

// These have the fields of the service's replies.
pub data Goods is Json { purchase_id: Int, units: Int, cost: Money }
pub data Mention is Json { id: Int, product_id: Int, date: Text, units: Int, reference: Text? }

pub data Booking is Json {
  explanation: Text,
  reason: Text,
  month: Text,
  own_month: Text,
  customer_id: Int?,
  entry: Mention,
  cause: Mention,
  purchased: Money,
  revenue: Money,
  cost_of_sales: Money,
  margin: Money,
  goods_before: List<Goods>,
  goods_after: List<Goods>,
}

pub data Figures is Json {
  is_closed: Bool,
  opening_value: Money,
  purchased: Money,
  cost_of_sales: Money,
  closing_value: Money,
  revenue: Money,
  margin: Money,
}

pub data Margin is Json {
  customer_id: Int,
  name: Text,
  revenue: Money,
  cost_of_sales: Money,
  margin: Money,
  margin_from_closed_months: Money,
  corrections: Int,
}

pub data Ledger {
  papers: List<Paper> = [],  // those that aren't void, in the order they were entered
  first_open: Text = all_months[0],
  bookings: List<Booking> = [],
  names: List<Text> = ["Deli", "Cafe"],        // of customers 1 and 2
  closed_with: Map<Text, List<Text>> = Map(),  // what those were as each month was closed
}

// Returns the error if it's refused. The month can't be the last of `all_months`.
pub fn Ledger.close(edit self, month: Str) -> Text? {
  if month < @first_open { return "that month is closed already" }
  closing = all_months.filter(each => @first_open <= each <= month)
  for earlier in closing.filter(each => each != month) {
    if @bookings.any(booking => booking.month == earlier) { return "close {earlier} first" }
  }

  for closed in closing { @closed_with[closed] = @names }
  @first_open = all_months.first_where(each => each > month) else panic("it isn't the last")
  none
}

// Returns false if the other customer has that name. It only knows ASCII, without spaces.
pub fn Ledger.rename(edit self, customer_id: Int, name: Str) -> Bool {
  if @names[2 - customer_id].lower_ascii() == name.lower_ascii() { return false }
  @names[customer_id - 1] = name
  true
}

pub fn as_goods(parts: [Part]) -> List<Goods> {
  parts.map(part => Goods {
    purchase_id: part.purchase_id,
    units: part.units,
    cost: Money.units(part.cents),
  })
}

pub fn work_out(papers: [Paper], product_id: Int) -> Outcome? {
  model.work_out(papers.filter(paper => paper.product_id == product_id).map(paper => paper.event))
}

// Adds or voids `cause`, and returns how many corrections that takes, or none if it's refused.
pub fn Ledger.change(edit self, cause: Paper, is_void: Bool) -> Int? {
  others = @papers.filter(paper => paper != cause)
  papers = if is_void { copy others } else { others + [cause] }
  now = try work_out(papers, cause.product_id)
  was = work_out(@papers, cause.product_id) else panic("it was accepted")

  corrections_so_far = @corrections().size
  for paper in others + [cause] {
    id = paper.event.id
    if paper == cause or was.cents.get(id) != now.cents.get(id) {
      (before, after) = (as_goods(was.goods.get(id) else []), as_goods(now.goods.get(id) else []))
      verb = if is_void { "voided" } else { "entered" }
      var words = "On 2027-03-01, {cause.described()} was {verb}."
      if paper != cause { words += paper.recosted(before, after) }

      revenue = if paper != cause { 0 } else if is_void { -paper.revenue } else { paper.revenue }
      why = reason(paper == cause, is_void, paper.month() < @first_open)
      @book(paper, cause, Line { reason: why, words, revenue, before, after })
    }
  }

  @papers = papers
  @corrections().size - corrections_so_far
}

// What a booking is for. `words` begin its explanation.
data Line {
  reason: Text,
  words: Text,
  revenue: Int,
  before: List<Goods> = [],
  after: List<Goods> = [],
}

fn cost_of(goods: [Goods]) -> Money { goods.sum(each => each.cost) }

fn Ledger.book(edit self, paper: Paper, cause: Paper, line: Line) {
  own_month = paper.month()
  month = if own_month < @first_open { copy @first_open } else { copy own_month }
  (old_cost, new_cost) = (cost_of(line.before), cost_of(line.after))
  (purchased, cost_of_sales) = match paper.event.action {
    :buy(_) => (new_cost - old_cost, Money.units(0))
    :sell => (Money.units(0), new_cost - old_cost)
    :bring_back(_) => (Money.units(0), old_cost - new_cost)
  }

  revenue = Money.units(line.revenue)
  margin = revenue - cost_of_sales
  var words = line.words
    + if paper.event.action is :buy(_) {
      " Purchase cost {moved(purchased)}."
    } else {
      " The margin {moved(margin)}."
    }

  if month != own_month {
    words += " {own_month} was closed, so this is booked in {month}."
  }

  @bookings.push(Booking {
    explanation: words,
    reason: line.reason,
    month,
    own_month,
    customer_id: paper.customer_id,
    entry: if paper.event.id == cause.event.id { cause.mention() } else { paper.mention() },
    cause: cause.mention(),
    purchased,
    revenue,
    cost_of_sales,
    margin,
    goods_before: line.before,
    goods_after: line.after,
  })
}

fn reason(is_own: Bool, is_void: Bool, is_late: Bool) -> Str {
  if not is_own {
    return if is_void { "recosted_by_void" } else { "recosted_by_entry" }
  }

  if is_void { "voided" } else if is_late { "entered_late" } else { "entered" }
}

fn moved(by_how_much: Money) -> Text {
  if by_how_much < 0 { return "fell by {-by_how_much}" }
  if by_how_much > 0 { "rose by {by_how_much}" } else { "is unchanged" }
}

fn Paper.month(self) -> Text { "{@event.date.year_month()}" }

// What the paper was for, or what it refunded.
pub fn Paper.amount(self) -> Money {
  Money.units(if @event.action is :buy(cents) { cents } else { @revenue.abs() })
}

fn Paper.mention(self) -> Mention {
  Event { id, date, units, .. } = @event
  Mention { id, product_id: @product_id, date: "{date}", units, reference: @reference }
}

fn Paper.name(self) -> Text {
  noun = match @event.action {
    :buy(_) => "purchase"
    :sell => "sale"
    :bring_back(_) => "return"
  }

  "{noun} {@event.id}"
}

fn Paper.described(self) -> Text {
  units = "{@event.units} unit{if @event.units == 1 { "" } else { "s" }}"
  "{@name()} ({units} on {@event.date}{if @reference is some(words) { ", {words}" } else { "" }})"
}

fn Paper.recosted(self, before: [Goods], after: [Goods]) -> Text {
  " That changed the cost of {@described()} from {cost_of(before)} to {cost_of(after)}."
}

// A refund is the units' share of what the customer has paid for those that they still have.
pub fn Ledger.refund(self, sale: Paper, units: Int) -> Int {
  returns = @papers.filter(paper => paper.event.action == :bring_back(sale.event.id))
  kept = sale.event.units - returns.sum(paper => paper.event.units)
  paid = sale.revenue + returns.sum(paper => paper.revenue)
  if units > kept { 0 } else { (2 * paid * units + kept) / (2 * kept) }
}

// Returns how many corrections it takes to have a paper say this, or the code of its refusal.
pub fn Ledger.amend(edit self, wanted: Paper, note: Str) -> Text {
  at = @papers.find_where(paper => paper.event.id == wanted.event.id) else panic("it isn't void")
  former = copy @papers[at]
  if wanted == former { return "0" }

  var papers = copy @papers
  papers[at] = wanted
  sale_id = if wanted.event.action is :bring_back(id) { id } else { wanted.event.id }
  sale = papers.first_where(paper => paper.event.id == sale_id) else panic("it has a return")
  returns = papers.filter(paper => paper.event.action == :bring_back(sale_id))
  if returns.any(back => back.event.date < sale.event.date) { return "before_sale" }
  if returns.sum(back => back.event.units) > sale.event.units { return "not_with_customer" }
  now = work_out(papers, wanted.product_id) else return "out_of_stock"
  was = work_out(@papers, wanted.product_id) else panic("it was accepted")

  // Enter the papers again, as if they had been typed this way.
  var retyped = Ledger {}
  for paper in papers {
    var typed = copy paper
    if paper.event.action == :bring_back(sale_id) {
      typed.customer_id = sale.customer_id
      if (wanted.event.units, wanted.revenue) != (former.event.units, former.revenue) {
        typed.revenue = -retyped.refund(sale, paper.event.units)
      }
    }

    retyped.papers.push(typed)
  }

  corrections_so_far = @corrections().size
  words = "On 2027-03-01, {wanted.described()} was amended. "
    + "Its {differences(former, wanted, @names)}. The note says \"{note}\"."
  for i, paper in copy @papers {
    id = paper.event.id
    (before, after) = (as_goods(was.goods.get(id) else []), as_goods(now.goods.get(id) else []))
    why = if i == at { "amended" } else { "recosted_by_amendment" }
    line = Line { reason: why, words, revenue: 0, before, after }
    if i == at or paper != retyped.papers[i] or cost_of(before) != cost_of(after) {
      @correct(paper, retyped.papers[i], wanted, line)
    }
  }

  @papers = retyped.papers
  "{@corrections().size - corrections_so_far}"
}

fn differences(was: Paper, now: Paper, names: [Text]) -> Text {
  (had, has) = (was.amendable(names), now.amendable(names))
  changed = had.keys().filter(field => had[field] != has[field])
  changed.map(field => "{field} went from {had[field]} to {has[field]}").join(", and its ")
}

fn Paper.amendable(self, names: [Text]) -> Map<Text, Text> {
  var fields = Map<Text, Text>()
  fields["date"] = "{@event.date}"
  fields["units"] = "{@event.units}"
  if @event.action is not :bring_back(_) { fields["amount"] = "{@amount()}" }
  if @customer_id is some(id) { fields["customer"] = "{id} ({names[id - 1]})" }
  fields["reference"] = if @reference is some(words) { "\"{words}\"" } else { "none" }
  fields
}

fn Ledger.correct(edit self, was: Paper, now: Paper, cause: Paper, line: Line) {
  var words = copy line.words
  if now.event.action is :bring_back(_) and now.revenue != was.revenue {
    words += " That changed the refund of {now.described()} from {was.amount()} to {now.amount()}."
  }

  if (was.month(), was.customer_id) == (now.month(), now.customer_id) {
    if now.event.action is not :buy(_) and cost_of(line.before) != cost_of(line.after) {
      words += now.recosted(line.before, line.after)
    }

    return @book(now, cause, Line { ..line, words, revenue: now.revenue - was.revenue })
  }

  out = "{words} This takes the old figures of {was.name()} out of {was.place()}."
  @book(was, cause, Line { ..line, words: out, revenue: -was.revenue, after: [] })
  into = "{words} This puts the new figures of {now.name()} into {now.place()}."
  @book(now, cause, Line { ..line, words: into, revenue: now.revenue, before: [] })
}

fn Paper.place(self) -> Text {
  if @customer_id is some(id) { "{@month()} for customer {id}" } else { @month() }
}

pub fn Ledger.corrections(self) -> List<Booking> {
  @bookings.filter(each => each.reason != "entered")
}

pub fn Ledger.figures(self, month: Str) -> Figures {
  booked = @bookings.filter(each => each.month == month)
  opening_value =
    @bookings.filter(each => each.month < month).sum(each => each.purchased - each.cost_of_sales)
  (purchased, cost_of_sales) =
    (booked.sum(each => each.purchased), booked.sum(each => each.cost_of_sales))
  Figures {
    is_closed: month < @first_open,
    opening_value,
    purchased,
    cost_of_sales,
    closing_value: opening_value + purchased - cost_of_sales,
    revenue: booked.sum(each => each.revenue),
    margin: booked.sum(each => each.margin),
  }
}

pub fn Ledger.margins(self, month: Str) -> List<Margin> {
  names = if month < @first_open { copy @closed_with[month] } else { copy @names }
  var margins = List<Margin>()
  for customer_id in 1..=2 {
    booked = @bookings.filter(each => each.month == month and each.customer_id == customer_id)
    if booked.is_empty() { continue }
    margins.push(Margin {
      customer_id,
      name: names[customer_id - 1],
      revenue: booked.sum(each => each.revenue),
      cost_of_sales: booked.sum(each => each.cost_of_sales),
      margin: booked.sum(each => each.margin),
      margin_from_closed_months: booked
        .filter(each => each.own_month != month)
        .sum(each => each.margin),
      corrections: booked.count(each => each.reason != "entered"),
    })
  }

  margins
}
