// The tables. `stet test` checks every statement in the program against them.
//
// The steps below are a history, and some undo earlier ones. Besides the tables' keys, these are
// the rules that hold today, whichever program writes. Keep this list up to date when you add a
// step.
// - price_book_is_final, incident_is_final, claim_is_final, rejection_is_final, payment_is_final:
//   a row of these tables is never changed.
// - price_book_is_kept, claim_is_kept, rejection_is_kept, payment_is_kept: nor is it deleted.
// - claim_has_payable: a new claim records its incident's payable amount, as a rejection does. Only
//   the first release's claims have none.
// - claim_follows_rejections: a new claim names its incident's latest rejection, if there is one.
// - incident_adds_up_to_latest: an incident's payments add up to the payable amount of its latest
//   claim or rejection, if that has one.
// - payment_is_checked_by_latest: if it has none, the incident takes no new payment.
// - crew_stays_in_credit: a crew's payments for an incident never add up to less than zero.
// - admin_has_no_stored_token: the first account signs in with ADMIN_TOKEN alone.
//
// One column is left over. Nothing reads or writes rejection.paid_crews, which is null in new rows.
import server/db
import server/db_rules
import server/idempotency_sql

pub type Migrations {}

// At startup the server runs any of these that it hasn't run before. To change a table, add a step
// at the end, and never edit one that has run. For a rule that spans rows, such as a total, add a
// step from server/db_rules (`stet doc SQL-RULES.checked`).
pub Migrations is db.Schema {
  steps = [
    // Another app has another id, so neither starts on the other's database. Only change it if you
    // copy this project to begin a new app.
    db.app_id("1ee470b2b2564202"),
    idempotency_sql.create_table,
    db.step(
      "create_account",
      """
        create table account (
          id bigserial primary key,
          name text not null,
          role text not null,
          token_hash bytea unique);
        insert into account (name, role) values ('admin', 'owner')
        """,
    ),
    db.step(
      "create_price_book",
      """
        create table price_book (
          id bigserial primary key,
          published_at timestamptz not null default now(),
          contents jsonb not null)
        """,
    ),
    db_rules.on_update("price_book_is_final", "price_book", "false"),
    db.step(
      "create_work_order",
      """
        create table incident (
          id bigserial primary key,
          shelter text not null,
          reference text not null,
          price_book_id bigint not null references price_book,
          unique (shelter, reference));
        create index incident_by_reference on incident (reference, id);
        create table work_order (
          id bigserial primary key,
          incident_id bigint not null references incident,
          crew_id bigint not null references account,
          tasks text[] not null,
          ordered_at timestamptz not null default now(),
          unique (incident_id, id, crew_id));
        create index work_order_by_crew on work_order (crew_id, id)
        """,
    ),
    db_rules.on_update("incident_is_final", "incident", "false"),
    db.step(
      "create_claim",
      """
        create table claim (
          id bigserial primary key,
          incident_id bigint not null,
          work_order_id bigint not null,
          crew_id bigint not null,
          tasks text[] not null,
          due numeric(15, 2) not null,
          claimed_at timestamptz not null default now(),
          unique (incident_id, id),
          foreign key (incident_id, work_order_id, crew_id)
            references work_order (incident_id, id, crew_id));
        create index claim_by_work_order on claim (work_order_id);
        create index claim_by_crew on claim (crew_id, id);
        create table payment (
          id bigserial primary key,
          incident_id bigint not null,
          claim_id bigint not null,
          crew_id bigint not null references account,
          amount numeric(15, 2) not null,
          unique (incident_id, claim_id, crew_id),
          foreign key (incident_id, claim_id) references claim (incident_id, id));
        create index payment_by_crew on payment (crew_id, id)
        """,
    ),
    db_rules.on_update("claim_is_final", "claim", "false"),
    db_rules.on_delete("claim_is_kept", "claim", "false"),
    db_rules.on_update("payment_is_final", "payment", "false"),
    db_rules.on_delete("payment_is_kept", "payment", "false"),
    db_rules.on_delete("price_book_is_kept", "price_book", "false").ignorable(),
    db_rules.on_insert(
      "crew_stays_in_credit",
      "payment",
      """
        0 <= (
          select sum(amount) from payment
          where incident_id = new.incident_id and crew_id = new.crew_id)
        """,
    ).ignorable(),
    // The incident's payable amount once this claim was made. The first release left it null.
    db.step("add_claim_payable", "alter table claim add column payable numeric(15, 2)").ignorable(),
    // This is dropped below, for incident_adds_up_to_latest.
    db_rules.always(
      "incident_adds_up",
      "incident",
      """
        ((select payable from claim where incident_id = incident.id order by id desc limit 1)
          = (select coalesce(sum(amount), 0) from payment where incident_id = incident.id))
        is not false
        """,
    ).ignorable(),
    // The first account signs in with ADMIN_TOKEN alone, so changing that shuts everyone out of it.
    db.step(
      "admin_has_no_stored_token",
      """
        update account set token_hash = null where id = 1;
        alter table account
          add constraint admin_has_no_stored_token check (id <> 1 or token_hash is null)
        """,
    ).ignorable(),
    // Totals go unchecked if the latest claim has no payable amount. So a new claim has to have
    // one, and nothing is paid until one does. `not valid` keeps the first release's claims.
    db.step(
      "claim_has_payable",
      "alter table claim add constraint claim_has_payable check (payable is not null) not valid",
    ),
    // This is dropped below, for payment_is_checked_by_latest.
    db_rules.on_insert(
      "payment_is_checked",
      "payment",
      """
        (select payable from claim where incident_id = new.incident_id order by id desc limit 1)
          is not null
        """,
    ),
    // `payable` is the price of the work that still stands. `paid_crews` has been unused since
    // pay_by_earnings. An older build would pay for rejected work again, so it must not start.
    db.step(
      "create_rejection",
      """
        alter table claim add unique (id, incident_id, crew_id);
        create table rejection (
          id bigserial primary key,
          incident_id bigint not null,
          claim_id bigint not null,
          crew_id bigint not null,
          tasks text[] not null,
          reason text not null,
          rejected_by bigint not null references account,
          rejected_at timestamptz not null default now(),
          payable numeric(15, 2) not null,
          paid_crews bigint[] not null,
          unique (claim_id, id),
          foreign key (claim_id, incident_id, crew_id) references claim (id, incident_id, crew_id));
        create index rejection_by_incident on rejection (incident_id, id);
        create index rejection_by_crew on rejection (crew_id, id)
        """,
    ).block_rollback(),
    db_rules.on_update("rejection_is_final", "rejection", "false"),
    db_rules.on_delete("rejection_is_kept", "rejection", "false"),
    // A crew still has one payment at most for a claim, and now one for each of its rejections.
    db.step(
      "add_payment_rejection",
      """
        alter table payment
          add column rejection_id bigint,
          add foreign key (claim_id, rejection_id) references rejection (claim_id, id),
          drop constraint payment_incident_id_claim_id_crew_id_key;
        create unique index payment_incident_id_claim_id_crew_id_key
          on payment (incident_id, claim_id, crew_id, coalesce(rejection_id, 0))
        """,
    ),
    // A claim names its incident's latest rejection, if there is one. That says which of the two
    // came last, and refuses a claim that was settled by a build which knows of no rejections.
    db.step("add_claim_last_rejection", "alter table claim add column last_rejection_id bigint"),
    db_rules.on_insert(
      "claim_follows_rejections",
      "claim",
      """
        new.last_rejection_id
          is not distinct from (select max(id) from rejection where incident_id = new.incident_id)
        """,
    ),
    // These two take the places of incident_adds_up and payment_is_checked.
    db_rules.always(
      "incident_adds_up_to_latest",
      "incident",
      """
        (case
          when (select max(id) from rejection where incident_id = incident.id) is distinct from
            (select last_rejection_id from claim where incident_id = incident.id order by id desc limit 1)
          then (select payable from rejection where incident_id = incident.id order by id desc limit 1)
          else (select payable from claim where incident_id = incident.id order by id desc limit 1)
        end = (select coalesce(sum(amount), 0) from payment where incident_id = incident.id))
        is not false
        """,
    ),
    db_rules.on_insert(
      "payment_is_checked_by_latest",
      "payment",
      """
        (select payable from claim where incident_id = new.incident_id order by id desc limit 1)
          is not null
        or exists (select 1 from rejection where incident_id = new.incident_id)
        """,
    ),
    db_rules.drop("incident_adds_up"),
    db_rules.drop("payment_is_checked"),
    // A canceled order's row is kept if claims refer to it.
    db.step("add_order_canceled", "alter table work_order add column canceled_at timestamptz"),
    // Who was paid last no longer matters, so a new rejection has no `paid_crews`. An older build
    // would pay by the old rules, so it must not start.
    db.step("pay_by_earnings", "alter table rejection alter column paid_crews drop not null")
      .block_rollback(),
  ]
}
