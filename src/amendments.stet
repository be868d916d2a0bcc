// A clerk puts an entry right where it stands, and what it said before is kept.
import error
import json { Json }
import sql { Row }
import time { Date }
import server/db { Page, Tx }
import server/http { SignedIn }
import ./access { Clerk, Turn }
import ./books { Change }
import ./details { Details, Fields }
import ./entries { Amount, EntryReply, Quantity, Reference, Stored }
import ./limits { Paging }
import ./postings { Cause }
import ./queueing
import ./refunds
import ./routes
import ./stock { Entry, Kind }

pub fn add_routes(edit router: http.Router<Text>) {
  router.with(limits.for_large_entries(), group => {
    queueing.add_change(edit group, "POST /entries/:id/amend", amend_entry)
  })

  routes.query(edit router, "GET /entries/:id/amendments", list_amendments)
}

type Note = Text where it.char_count() <= 200 and not it.is_blank()

data Amendment is Json {
  note: Note,
  date: Date?,
  units: Quantity?,
  amount: Amount?,
  customer_id: Int?,
  reference: Reference?,
}

fn Amendment.applied_to(self, was: Details) -> Details {
  Details {
    date: @date else was.date,
    units: @units else was.units,
    amount: @amount else was.amount,
    customer_id: @customer_id else was.customer_id,
    reference: @reference else was.reference,
  }
}

// An entry as it's stored, and what it's about to say.
data Draft { stored: Stored, details: Details }

fn Draft.is_changed(self) -> Bool { @details != @stored.details() }

fn Draft.change(self) -> Change {
  Details { date, units, amount, customer_id, .. } = @details
  Change { was: @stored.entry, now: Entry { ..@stored.entry, date, units, amount, customer_id } }
}

fn amend_entry(clerk: Clerk, edit tx: Tx, id: Int, amendment: Amendment) -> EntryReply {
  turn = access.take_turn(edit tx, clerk)
  stored = entries.load_stored(edit tx, id)
  check_fields(edit tx, amendment, stored.entry.kind)
  if stored.entry.is_void {
    fail error.conflict("that entry is void", code: "already_void")
  }

  amended = Draft { stored, details: amendment.applied_to(stored.details()) }
  if not amended.is_changed() { return entries.reply_for(edit tx, id, 0) }

  drafts = with_followers(edit tx, amended)
  save(edit tx, turn, id, amendment.note, drafts)
  changes = drafts.map(draft => draft.change())
  corrections =
    books.settle(edit tx, turn, stored.product_id, Cause { id, action: :amended }, changes)
  entries.reply_for(edit tx, id, corrections)
}

fn check_fields(edit tx: Tx, amendment: Amendment, kind: Kind) {
  if amendment.date is some(date) { entries.check_date(date) }
  if amendment.amount is not none and kind == :customer_return {
    fail error.with_field(error.bad_request("a refund is worked out from its sale"), "amount")
  }

  customer_id = amendment.customer_id else return
  if kind != :sale {
    fail error.with_field(error.bad_request("only a sale's can be amended"), "customer_id")
  }

  entries.check_customer(edit tx, customer_id)
}

// Returns the amended entry, and each return whose refund or customer changes with it.
fn with_followers(edit tx: Tx, amended: Draft) -> List<Draft> {
  was = amended.stored.entry
  if was.kind == :purchase { return [amended] }

  sale_id = was.sale_id else was.id
  related = tx.all<Stored>("""
    select * from {access.entries()}
    where (id = {sale_id} or sale_id = {sale_id}) and not is_void
    order by kind <> 'sale', id
    """)
  var drafts = related.map(stored => {
    if stored.entry.id == was.id {
      copy amended
    } else {
      Draft { stored, details: stored.details() }
    }
  })

  sale = drafts[0].details
  follow_sale(edit drafts[1..], sale)
  if amended.details.units != was.units or amended.details.amount != was.amount {
    refund_again(edit drafts[1..], sale)
  }

  drafts.filter(draft => draft.is_changed())
}

fn follow_sale(edit returns: [Draft], sale: Details) {
  for edit back in returns {
    if back.details.date < sale.date {
      fail error.conflict(
        "return {back.stored.entry.id} would be before its sale",
        code: "before_sale",
      )
    }

    back.details.customer_id = sale.customer_id
  }
}

fn refund_again(edit returns: [Draft], sale: Details) {
  returned = returns.map(back => back.details.units)
  amounts = refunds.refund_each(sale.units, sale.amount, returned) else fail error.conflict(
    "{returned.sum()} would come back from a sale of {sale.units}",
    code: "not_with_customer",
  )
  for at, amount in amounts { returns[at].details.amount = amount }
}

data Restatement is Row {
  entry_id: Int,
  after_posting_id: Int,
  before: json.AsText<Details>,
  after: json.AsText<Details>,
}

// The database changes each entry as its restatement is added.
fn save(edit tx: Tx, turn: Turn, id: Int, note: Str, drafts: [Draft]) {
  after_posting_id = books.last_posting_id(edit tx, turn)
  tx.execute("""
    insert into {turn.amendments()} (after_posting_id, entry_id, note, amended_by)
    values ({after_posting_id}, {id}, {note}, {turn.clerk.account_id})
    """)
  rows = drafts.map(draft => Restatement {
    entry_id: draft.stored.entry.id,
    after_posting_id,
    before: json.AsText(draft.stored.details()),
    after: json.AsText(draft.details),
  })

  _ = tx.insert_all(turn.restatements(), rows)
}

// ## The record

data Recorded is Row { amended_by: Int, amended_at: Moment, note: Text, restatement: Restatement }

data AmendmentView is Json {
  amended_by: Int,
  amended_at: Moment,
  note: Text,
  before: Fields,
  after: Fields,
}

// Oldest first.
fn list_amendments(_: SignedIn<Text>, edit tx: Tx, id: Int, paging: Paging) -> Page<AmendmentView> {
  kind = error.found(tx.one<Kind>("select kind from {access.entries()} where id = {id}"))
  rows: sql.Rows<Recorded> = """
    select * from {access.amendments()} join {access.restatements()} using (entry_id, after_posting_id)
    where entry_id = {id}
    """
  page = tx.page<Recorded>(rows, "after_posting_id", paging.page())
  Page { items: page.items.map(item => item.view(kind)), next: page.next }
}

fn Recorded.view(self, kind: Kind) -> AmendmentView {
  (before, after) = (@restatement.before.value, @restatement.after.value)
  AmendmentView {
    amended_by: @amended_by,
    amended_at: @amended_at,
    note: @note,
    before: before.unlike(after, kind),
    after: after.unlike(before, kind),
  }
}
