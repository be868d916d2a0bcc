// The tables and their rules as they are today, and then the migrations that got them there. Each
// item in the lists is a rule or a trigger that's in force, so search for its name to see its SQL.
// src/database.tests fails if the lists miss one, or have one that's gone.
//
// ## Entries and their costs
// `entry` has what each purchase, sale and return says now, after any amendments. `costing` has
// what that comes to, and `lot` has what's left of each purchase.
// - entry_is_never_deleted
// - entry_is_only_voided_or_restated: Its kind, product and sale never change, and its details only
//   change as its latest restatement says. A void entry never changes.
// - return_is_within_its_sale: A new return has its sale's product and customer, isn't before it,
//   and doesn't take that sale's returns past its units or its amount.
//
// ## Amendments
// `amendment` says who amended an entry, when and why. `restatement` has the details, before and
// after, of each entry that it changed.
// - entry_is_restated: Adding a restatement changes its entry, or fails if it isn't true.
// - amendment_is_restated_and_posted: Each has a restatement and a correction for its own entry.
// - returns_stay_within_their_sale: An amendment leaves each return within its sale, as a new one
//   has to be.
// - amendment_is_never_changed, amendment_is_never_deleted
// - restatement_is_never_changed, restatement_is_never_deleted
//
// ## Months
// `posting` has the lines that the reports add up. The one row of `books` says which months are
// closed.
// - posting_is_in_an_open_month, posting_is_never_changed, posting_is_never_deleted
// - month_is_never_reopened, books_are_never_deleted
// - booked_month_is_closed_by_name: A closing passes over no open month that has a posting.
//
// ## Totals
// `product` has each product's purchase cost and cost of sales. `tally` has the database's own
// count of them.
// - purchases_are_sold_or_on_hand: Purchase cost equals the cost of sales plus that of the lots.
// - totals_are_what_was_posted: Both totals are the sums of the product's postings, and purchase
//   cost is also the sum of its purchases that aren't void.
// - purchase_is_entered, purchase_is_voided, purchase_is_amended, postings_are_added: These keep
//   the tally.
// - tally_is_never_set: No statement may write to it.
//
// ## Names
// A `product` or a `customer` can be renamed, but an index refuses exactly another's name.
// Look-alikes are found through `name_key`. `closed_name` and `amendment_name` have customers'
// names as they were when a month was closed, or a sale went to another customer.
// - new_name_has_a_key, rename_has_a_key: It has to have one by the commit.
// - old_name_loses_its_key
// - customer_is_never_deleted, customer_keeps_its_id
// - closing_keeps_names, amendment_keeps_names: These make the copies.
// - closed_name_is_never_changed, closed_name_is_never_deleted
// - amendment_name_is_never_changed, amendment_name_is_never_deleted
//
// ## Callers
// `account` has each caller's role, and the hash of their token. A constraint keeps account 1 from
// having a stored token. The library's table `acted_once` has idempotency keys.
// - key_lasts_30_days
import server/db
import server/db_rules
import server/idempotency_sql

pub type Migrations {}

// At startup the server runs any of these that it hasn't run before. To change a table, add a step
// at the end, and never edit one that has run. A comment describes its step as it was written, so
// see the top of this file for what holds today.
pub Migrations is db.Schema {
  steps = [
    // ## The first tables

    // Another app has another id, so neither starts on the other's database. Only change it if you
    // copy this project to begin a new app.
    db.app_id("58d40bc12b9fce42"),
    idempotency_sql.create_table,
    db.step(
      "create_account",
      """
        create table account (
          id bigserial primary key,
          name text not null,
          role text not null,
          token_hash bytea unique);
        insert into account (name, role) values ('admin', 'admin')
        """,
    ),
    db.step(
      "create_product",
      "create table product (id bigserial primary key, name text not null unique)",
    ),
    db.step(
      "create_customer",
      "create table customer (id bigserial primary key, name text not null unique)",
    ),
    // There's one row of books. Months are text such as 2027-01, which sorts in their order.
    db.step(
      "create_books",
      """
        create table books (
          id int primary key check (id = 1),
          closed_through text collate "C");
        insert into books (id) values (1)
        """,
    ),
    // An entry has what its paperwork says, as last amended. Its costing is what that comes to.
    db.step(
      "create_entry",
      """
        create type entry_kind as enum ('purchase', 'sale', 'customer_return');
        create table entry (
          id bigserial primary key,
          kind entry_kind not null,
          product_id bigint not null references product,
          date date not null,
          units bigint not null check (units > 0),
          amount numeric(18, 2) not null check (amount >= 0),
          customer_id bigint references customer,
          sale_id bigint references entry,
          reference text,
          recorded_by bigint not null references account,
          recorded_at timestamptz not null default now(),
          check ((customer_id is null) = (kind = 'purchase')),
          check ((sale_id is not null) = (kind = 'customer_return')));
        create index entry_in_costing_order on entry (product_id, date, (kind <> 'purchase'), id);
        create index entry_by_sale on entry (sale_id) where sale_id is not null;
        create table costing (
          entry_id bigint primary key references entry,
          cost numeric(18, 2) not null check (cost >= 0),
          goods jsonb not null);
        create table lot (
          purchase_id bigint primary key references entry,
          product_id bigint not null references product,
          bought_on date not null,
          units bigint not null check (units > 0),
          cost numeric(18, 2) not null check (cost >= 0));
        create index lot_by_product on lot (product_id, bought_on, purchase_id)
        """,
    ),

    // ## Postings and closed months

    // A product's totals are running sums of its postings.
    db.step(
      "create_posting",
      """
        create table posting (
          id bigserial primary key,
          month text collate "C" not null,
          own_month text collate "C" not null check (own_month <= month),
          reason text not null,
          entry_id bigint not null references entry,
          cause_id bigint not null references entry,
          customer_id bigint references customer,
          purchased numeric(18, 2) not null,
          revenue numeric(18, 2) not null,
          cost_of_sales numeric(18, 2) not null,
          before jsonb not null,
          after jsonb not null,
          posted_at timestamptz not null default now());
        create index posting_by_month on posting (month, customer_id);
        alter table product
          add purchased numeric(18, 2) not null default 0,
          add cost_of_sales numeric(18, 2) not null default 0
        """,
    ),
    db_rules.always(
      "purchases_are_sold_or_on_hand",
      "product",
      "purchased = cost_of_sales + (select coalesce(sum(cost), 0) from lot where product_id = product.id)",
    ),
    db_rules.on_insert(
      "posting_is_in_an_open_month",
      "posting",
      "not exists (select 1 from books where closed_through >= new.month)",
    ),
    db_rules.on_update("posting_is_never_changed", "posting", "false"),
    db_rules.on_delete("posting_is_never_deleted", "posting", "false"),
    db_rules.on_update(
      "month_is_never_reopened",
      "books",
      "new.closed_through >= coalesce(old.closed_through, '')",
    ),
    db.step(
      "index_corrections",
      """
        create index correction_by_month on posting (month, id) where reason <> 'entered';
        create index correction_by_own_month on posting (own_month, id) where reason <> 'entered';
        create index correction_by_customer on posting (customer_id, id) where reason <> 'entered';
        create index correction_by_entry on posting (entry_id, id) where reason <> 'entered';
        create index correction_by_cause on posting (cause_id, id) where reason <> 'entered'
        """,
    ),
    db.step("index_customers_entries", "create index entry_by_customer on entry (customer_id, id)"),

    // ## Voids

    db.step(
      "void_entries",
      """
        alter table entry
          add voided_by bigint references account,
          add voided_at timestamptz,
          add is_void boolean not null generated always as (voided_at is not null) stored
        """,
    ),

    // ## More ways that a closed month could change

    // Replacing the row would reopen every month.
    db_rules.on_delete("books_are_never_deleted", "books", "false").ignorable(),
    // No longer in force: entry_is_only_voided_or_restated replaces it, under Amendments.
    db_rules.on_update(
      "entry_is_only_voided",
      "entry",
      """
        old.voided_at is null
          and (new.id, new.kind, new.product_id, new.date, new.units, new.amount)
            = (old.id, old.kind, old.product_id, old.date, old.units, old.amount)
          and (new.customer_id, new.sale_id, new.reference)
            is not distinct from (old.customer_id, old.sale_id, old.reference)
        """,
    ).ignorable(),
    // No longer in force: it's dropped under Renames, where closed months get their own copies.
    db_rules.on_update("customer_is_never_renamed", "customer", "new.name = old.name").ignorable(),

    // ## The tally

    // A rule that added up a product's postings would slow each entry by the product's whole
    // history. So the database keeps a tally of its own, which no statement can write.
    db.step(
      "create_tally",
      """
        select id from books for update;
        create table tally (
          id bigint primary key references product,
          entered_purchases numeric not null default 0,
          posted_purchases numeric not null default 0,
          posted_cost_of_sales numeric not null default 0);

        create function tally_purchase() returns trigger language plpgsql as $$ begin
          insert into tally (id, entered_purchases)
          values (new.product_id, case when new.is_void then -new.amount else new.amount end)
          on conflict (id) do update
          set entered_purchases = tally.entered_purchases + excluded.entered_purchases;
          return null;
        end $$;
        create trigger purchase_is_entered after insert on entry for each row
          when (new.kind = 'purchase' and not new.is_void) execute function tally_purchase();
        create trigger purchase_is_voided after update on entry for each row
          when (new.kind = 'purchase' and new.is_void <> old.is_void)
          execute function tally_purchase();

        create function tally_postings() returns trigger language plpgsql as $$ begin
          insert into tally (id, posted_purchases, posted_cost_of_sales)
          select (select product_id from entry where id = added.entry_id),
            sum(purchased), sum(cost_of_sales)
          from added group by 1
          on conflict (id) do update
          set posted_purchases = tally.posted_purchases + excluded.posted_purchases,
            posted_cost_of_sales = tally.posted_cost_of_sales + excluded.posted_cost_of_sales;
          return null;
        end $$;
        create trigger postings_are_added after insert on posting referencing new table as added
          for each statement execute function tally_postings();

        insert into tally
        select product_id,
          coalesce(sum(amount) filter (where kind = 'purchase' and not is_void), 0),
          coalesce(sum(purchased), 0), coalesce(sum(cost_of_sales), 0)
        from entry left join (
          select entry_id, sum(purchased) as purchased, sum(cost_of_sales) as cost_of_sales
          from posting group by entry_id) posted on entry_id = id
        group by product_id;

        create function refuse_tally_write() returns trigger language plpgsql as $$ begin
          raise insufficient_privilege using message = 'only its triggers write to tally';
        end $$;
        create trigger tally_is_never_set before insert or update or delete or truncate on tally
          for each statement when (pg_trigger_depth() = 0) execute function refuse_tally_write()
        """,
    ).ignorable(),
    // With db_rules.always, this made entries about a tenth slower. It needs none of that rule's
    // locks, since a change that keeps it has to write both rows.
    db.step(
      "totals_are_what_was_posted",
      """
        select id from books for update;
        create function check_totals() returns trigger language plpgsql as $$ begin
          if exists (
            select 1 from product left join tally using (id)
            where id = new.id and (purchased, purchased, cost_of_sales) <> (
              coalesce(entered_purchases, 0), coalesce(posted_purchases, 0),
              coalesce(posted_cost_of_sales, 0)))
          then
            raise 'the totals of product % differ from its tally', new.id;
          end if;
          return null;
        end $$;
        create constraint trigger totals_are_what_was_posted after insert or update on product
          initially deferred for each row execute function check_totals();
        create constraint trigger totals_are_what_was_posted after insert or update on tally
          initially deferred for each row execute function check_totals()
        """,
    ).ignorable(),

    // ## Returns, the first admin's token, and replaced rows

    // A refund is proved right for what the customer has kept, but a query works that out.
    db_rules.on_insert(
      "return_is_within_its_sale",
      "entry",
      """
        new.sale_id is null or exists (
          select 1 from entry sale
          where sale.id = new.sale_id and sale.kind = 'sale' and sale.voided_at is null
            and sale.product_id = new.product_id and sale.customer_id = new.customer_id
            and sale.date <= new.date
            and (
              select sum(back.units) <= sale.units and sum(back.amount) <= sale.amount
              from entry back where back.sale_id = new.sale_id and back.voided_at is null))
        """,
    ).ignorable(),
    // The first admin's token is ADMIN_TOKEN. A stored one would outlast a change to that.
    db.step(
      "first_admin_has_no_stored_token",
      """
        update account set token_hash = null where id = 1;
        alter table account
          add constraint first_admin_has_no_stored_token check (id <> 1 or token_hash is null)
        """,
    ).ignorable(),
    // A foreign key lets a row go if another has taken its id by the end of the statement.
    db_rules.on_delete("entry_is_never_deleted", "entry", "false").ignorable(),
    db_rules.on_delete("customer_is_never_deleted", "customer", "false").ignorable(),
    db_rules.on_update("customer_keeps_its_id", "customer", "new.id = old.id").ignorable(),

    // ## Names that look alike

    // Each product's and customer's names.key, which SQL can't work out. The server adds those of
    // older rows as it starts. It's a table apart, so that adding them changes no row of the books.
    db.step(
      "create_name_key",
      """
        create table name_key (
          kind text not null,
          id bigint not null,
          key text collate "C" not null,
          primary key (id, kind));
        create index name_key_by_key on name_key (key)
        """,
    ).ignorable(),
    // A name without a key would never be found, and may not have been compared with the others.
    // So a copy that's still running an older build can't add one.
    // With db_rules.on_insert, a lock on either table held up new names in the other.
    db.step(
      "new_name_has_a_key",
      """
        create function check_name_key() returns trigger language plpgsql as $$ begin
          if not exists (select 1 from name_key where id = new.id and kind = tg_argv[0]) then
            raise '% % has no row in name_key', tg_argv[0], new.id;
          end if;
          return null;
        end $$;
        create constraint trigger new_name_has_a_key after insert on product
          initially deferred for each row execute function check_name_key('product');
        create constraint trigger new_name_has_a_key after insert on customer
          initially deferred for each row execute function check_name_key('customer')
        """,
    ),

    // ## Amendments

    // An amendment is known by the last posting before it, which tells what any posting's entries
    // said at the time. It has a restatement for its own entry, and for each return whose refund or
    // customer follows. Adding that is what changes the entry, so none changes without its record.
    // An older build would describe a closed month's entries as they are now, so it must not start.
    db.step(
      "create_amendment",
      """
        select id from books for update;
        create table amendment (
          after_posting_id bigint primary key,
          entry_id bigint not null references entry,
          note text not null check (note <> ''),
          amended_by bigint not null references account,
          amended_at timestamptz not null default clock_timestamp());
        create index amendment_by_entry on amendment (entry_id, after_posting_id);
        create table restatement (
          entry_id bigint not null references entry,
          after_posting_id bigint not null references amendment,
          before jsonb not null,
          after jsonb not null check (after <> before),
          primary key (entry_id, after_posting_id));

        create function restate_entry() returns trigger language plpgsql as $$ begin
          update entry
          set date = said.date, units = said.units, amount = said.amount,
            customer_id = said.customer_id, reference = said.reference
          from jsonb_populate_record(null::entry, new.after) said,
            amendment join entry amended on amended.id = amendment.entry_id
          where entry.id = new.entry_id
            and new.before = jsonb_build_object('date', entry.date, 'units', entry.units,
              'amount', entry.amount, 'customer_id', entry.customer_id, 'reference', entry.reference)
            and amendment.after_posting_id = new.after_posting_id
            and new.after_posting_id = (select max(id) from posting)
            and (entry.id = amended.id
              or entry.sale_id = coalesce(amended.sale_id, amended.id)
                and (said.date, said.units, said.reference)
                  is not distinct from (entry.date, entry.units, entry.reference));
          if not found then
            raise 'that amendment cannot restate entry %', new.entry_id;
          end if;
          return null;
        end $$;
        create trigger entry_is_restated after insert on restatement
          for each row execute function restate_entry();

        create function tally_amendment() returns trigger language plpgsql as $$ begin
          update tally set entered_purchases = entered_purchases + new.amount - old.amount
          where id = new.product_id;
          return null;
        end $$;
        create trigger purchase_is_amended after update on entry for each row
          when (new.kind = 'purchase' and new.amount <> old.amount)
          execute function tally_amendment()
        """,
    ).block_rollback(),
    db_rules.on_update("amendment_is_never_changed", "amendment", "false"),
    db_rules.on_delete("amendment_is_never_deleted", "amendment", "false"),
    db_rules.on_update("restatement_is_never_changed", "restatement", "false"),
    db_rules.on_delete("restatement_is_never_deleted", "restatement", "false"),
    db_rules.on_insert(
      "amendment_is_restated_and_posted",
      "amendment",
      """
        exists (
            select 1 from restatement
            where entry_id = new.entry_id and after_posting_id = new.after_posting_id)
          and exists (
            select 1 from posting
            where entry_id = new.entry_id and id > new.after_posting_id and reason = 'amended')
        """,
    ),
    db_rules.on_insert(
      "returns_stay_within_their_sale",
      "amendment",
      """
        not exists (
          select 1 from entry amended
            join entry sale on sale.id = coalesce(amended.sale_id, amended.id)
            join entry back on back.sale_id = sale.id and back.voided_at is null
          where amended.id = new.entry_id
          group by sale.id
          having sum(back.units) > sale.units or sum(back.amount) > sale.amount
            or bool_or(back.date < sale.date or back.customer_id <> sale.customer_id))
        """,
    ),
    db_rules.on_update(
      "entry_is_only_voided_or_restated",
      "entry",
      """
        old.voided_at is null
          and (new.id, new.kind, new.product_id, new.sale_id)
            is not distinct from (old.id, old.kind, old.product_id, old.sale_id)
          and ((new.date, new.units, new.amount, new.customer_id, new.reference)
              is not distinct from (old.date, old.units, old.amount, old.customer_id, old.reference)
            or (
              select before = jsonb_build_object('date', old.date, 'units', old.units,
                  'amount', old.amount, 'customer_id', old.customer_id, 'reference', old.reference)
                and after = jsonb_build_object('date', new.date, 'units', new.units,
                  'amount', new.amount, 'customer_id', new.customer_id, 'reference', new.reference)
              from restatement where entry_id = new.id order by after_posting_id desc limit 1))
        """,
    ),
    db_rules.drop("entry_is_only_voided"),

    // ## Renames

    // A rename loses its old key, so like a new name it has to be given one before the commit.
    db.step(
      "renamed_product_has_a_key",
      """
        create function drop_name_key() returns trigger language plpgsql as $$ begin
          delete from name_key where id = new.id and kind = tg_argv[0];
          return null;
        end $$;
        create trigger old_name_loses_its_key after update of name on product
          for each row execute function drop_name_key('product');
        create constraint trigger rename_has_a_key after update of name on product
          initially deferred for each row execute function check_name_key('product')
        """,
    ).ignorable(),
    // A closed month never changes, so its margins keep the names that it was closed with. An older
    // build would show them as they are now, so it must not start.
    db.step(
      "create_closed_name",
      """
        create table closed_name (
          month text collate "C" not null,
          customer_id bigint not null,
          name text not null,
          primary key (month, customer_id));

        create function keep_closed_names() returns trigger language plpgsql as $$ begin
          insert into closed_name
          select month, customer_id, (select name from customer where id = customer_id)
          from posting
          where month > coalesce(old.closed_through, '') and month <= new.closed_through
            and customer_id is not null
          group by month, customer_id;
          return null;
        end $$;
        create trigger closing_keeps_names after update on books
          for each row execute function keep_closed_names()
        """,
    ).block_rollback(),
    db.step(
      "fill_closed_name",
      """
        insert into closed_name
        select month, customer.id, name from posting join customer on customer.id = customer_id
        where month <= (select closed_through from books)
        group by month, customer.id
        on conflict do nothing
        """,
    ),
    db_rules.on_update("closed_name_is_never_changed", "closed_name", "false"),
    db_rules.on_delete("closed_name_is_never_deleted", "closed_name", "false"),
    // Likewise, an amendment that changes a sale's customer keeps both names for its corrections.
    db.step(
      "create_amendment_name",
      """
        create table amendment_name (
          after_posting_id bigint not null,
          customer_id bigint not null,
          name text not null,
          primary key (after_posting_id, customer_id));

        create function keep_amendment_names() returns trigger language plpgsql as $$ begin
          insert into amendment_name
          select new.after_posting_id, id, name from customer
          where id in ((new.before ->> 'customer_id')::bigint, (new.after ->> 'customer_id')::bigint)
          on conflict do nothing;
          return null;
        end $$;
        create trigger amendment_keeps_names after insert on restatement for each row
          when (new.before -> 'customer_id' <> new.after -> 'customer_id')
          execute function keep_amendment_names()
        """,
    ).block_rollback(),
    db.step(
      "fill_amendment_name",
      """
        insert into amendment_name
        select after_posting_id, id, name from restatement join customer
          on id in ((before ->> 'customer_id')::bigint, (after ->> 'customer_id')::bigint)
        where before -> 'customer_id' <> after -> 'customer_id'
        on conflict do nothing
        """,
    ),
    db_rules.on_update("amendment_name_is_never_changed", "amendment_name", "false"),
    db_rules.on_delete("amendment_name_is_never_deleted", "amendment_name", "false"),
    db.step(
      "renamed_customer_has_a_key",
      """
        create trigger old_name_loses_its_key after update of name on customer
          for each row execute function drop_name_key('customer');
        create constraint trigger rename_has_a_key after update of name on customer
          initially deferred for each row execute function check_name_key('customer')
        """,
    ),
    db_rules.drop("customer_is_never_renamed"),
    // An update to a column that a foreign key could use waits for whoever is adding a reference to
    // its row, as a long change to the books is. A partial index is as strict, but can't be so
    // used.
    db.step(
      "product_name_is_no_key",
      """
        alter table product drop constraint product_name_key;
        create unique index product_name_key on product (name) where name is not null
        """,
    ).ignorable(),
    db.step(
      "customer_name_is_no_key",
      """
        alter table customer drop constraint customer_name_key;
        create unique index customer_name_key on customer (name) where name is not null
        """,
    ).ignorable(),

    // ## Closing in order, and late retries

    // A closing may only pass over empty months. This holds for an older build too.
    db_rules.on_update(
      "booked_month_is_closed_by_name",
      "books",
      """
        not exists (
          select 1 from posting
          where month > coalesce(old.closed_through, '') and month < new.closed_through)
        """,
    ).ignorable(),
    // The library gives an idempotency key a day, and this makes that 30. A key from `repeats.key`
    // can last longer, but doesn't match those that an older build saves, so a retry that went from
    // one build to the other would be recorded twice.
    db.step(
      "keys_last_30_days",
      """
        create function lengthen_key() returns trigger language plpgsql as $$ begin
          new.until_ms = greatest(new.until_ms,
            ceil(extract(epoch from now() + interval '720 hours') * 1000));
          return new;
        end $$;
        create trigger key_lasts_30_days before insert on acted_once
          for each row when (new.until_ms >= 0) execute function lengthen_key()
        """,
    ).ignorable(),
  ]
}
