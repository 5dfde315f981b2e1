// Tries the database's own rules, by writing to it as another program might.
import keys
import sql
import server/scenarios
import server/test_db
import ./scene { breaks_rule, new_job, owner, publish_book, with_book, with_server }
import ./upgrades { with_first_release }

with scenarios
with Keys, keys.KeyChecks = scene.test_keys()

// ## Totals

test "an incident's payments have to add up to its payable amount" {
  with_book(() => {
    (ann, bo) = (new_job("ann", ["glass"]), new_job("bo", ["glass"]))
    expect [ann.due_for(["sweep"]), ann.due_for(["seals"])] == ["25.00", "40.00"]

    // One has a payment that nothing was priced for, and the other a price that isn't paid.
    expect breaks_rule(
      "incident_adds_up_to_latest",
      """
        insert into payment (incident_id, claim_id, crew_id, amount) values (1, 1, {bo.crew.id}, 0.01)
        """,
    )
    expect breaks_rule(
      "incident_adds_up_to_latest",
      """
        insert into claim (incident_id, work_order_id, crew_id, tasks, due, payable)
        values (1, {bo.order_id}, {bo.crew.id}, array['glass'], 115, 180)
        """,
    )
    expect bo.due_for(["glass"]) == "115.00"
  })
}

test "a claim with no payable amount is refused, and so its payment is too" {
  with_book(() => {
    ann = new_job("ann", ["glass"])
    expect breaks_rule(
      "claim_has_payable",
      """
        with added as (
          insert into claim (incident_id, work_order_id, crew_id, tasks, due)
          values (1, {ann.order_id}, {ann.crew.id}, array['glass'], 9999) returning id)
        insert into payment (incident_id, claim_id, crew_id, amount)
        select 1, id, {ann.crew.id}, 9999 from added
        """,
    )
    expect ["/claims", "/payments"].all(list => owner().get(list).int_at("items.size") == 0)
  })
}

test "a crew can't pay back more than it got for the incident, whatever it got for others" {
  with_book(() => {
    (ann, bo) = (new_job("ann", ["sweep"]), new_job("bo", ["glass"], incident: "LATER"))
    expect [ann.due_for(["sweep"]), ann.due_for(["sweep"]), bo.due_for(["glass"])]
      == ["25.00", "0.00", "180.00"]
    expect breaks_rule(
      "crew_stays_in_credit",
      """
        insert into payment (incident_id, claim_id, crew_id, amount)
        values (1, 2, {ann.crew.id}, 0.01), (1, 2, {bo.crew.id}, -0.01)
        """,
    )
  })
}

// ## Totals, on an incident whose first claim has no payable amount

type Dodge = omit_payable | null_payable | erase_payable | pay_old_claim | pay_backdated_claim

// These are for the first release's rows, and crew 3.
fn Dodge.statement(self) -> sql.Statement {
  match self {
    :omit_payable => """
      insert into claim (incident_id, work_order_id, crew_id, tasks, due)
      values (1, 1, 2, array['a'], 0)
      """
    :null_payable => """
      insert into claim (incident_id, work_order_id, crew_id, tasks, due, payable, claimed_at)
      values (1, 1, 2, array['a'], 0, null, '2020-01-01')
      """
    :erase_payable => "update claim set payable = null where id = (select max(id) from claim)"
    :pay_old_claim => """
      insert into payment (incident_id, claim_id, crew_id, amount) values (1, 1, 3, 9999)
      """
    :pay_backdated_claim => """
      with backdated as (
        insert into claim (id, incident_id, work_order_id, crew_id, tasks, due, payable)
        values (0, 1, 1, 2, array['a'], 9999, 25) returning id)
      insert into payment (incident_id, claim_id, crew_id, amount)
      select 1, id, 2, 9999 from backdated
      """
  }
}

table rule_against(dodge: Dodge, has_payable: Bool) -> Str {
  :omit_payable or :null_payable or :erase_payable | _ => "claim_has_payable"
  _ | true  => "incident_adds_up_to_latest"
  _ | false => "payment_is_checked_by_latest"
}

test "no write gets around the check of totals, whichever release saved the last claim" {
  (dodge, has_payable) = (each(Dodge.all), each(false, true))
  with_first_release(() => {
    bo = new_job("bo", ["a", "b"])
    if has_payable { expect bo.due_for(["a"]) == "0.00" }

    expect breaks_rule(rule_against(dodge, has_payable), dodge.statement())
    expect bo.due_for(["b"]) == "40.00"
  })
}

// Rejects the first claim, which is crew 2's, with one payment to that crew.
fn rejection(payable: Int, amount: Int) -> sql.Statement {
  """
    with added as (
      insert into rejection (incident_id, claim_id, crew_id, tasks, reason, rejected_by, payable)
      values (1, 1, 2, array['a'], 'Wrong shelter', 1, {payable}) returning id)
    insert into payment (incident_id, claim_id, rejection_id, crew_id, amount)
    select 1, 1, id, 2, {amount} from added
    """
}

// Another claim by crew 2, with one payment to it.
fn claim_after(rejection_id: Int?, payable: Int, amount: Int) -> sql.Statement {
  """
    with added as (
      insert into claim (incident_id, work_order_id, crew_id, tasks, due, payable, last_rejection_id)
      values (1, 1, 2, array['a'], {amount}, {payable}, {rejection_id}) returning id)
    insert into payment (incident_id, claim_id, crew_id, amount) select 1, id, 2, {amount} from added
    """
}

test "payments have to add up to the latest claim or rejection, whichever release came before" {
  has_payable = each(false, true)
  with_first_release(() => {
    bo = new_job("bo", ["a"])
    if has_payable { expect bo.due_for(["a"]) == "0.00" }
    stray: sql.Statement =
      "insert into payment (incident_id, claim_id, crew_id, amount) values (1, 1, 3, 25)"

    expect breaks_rule("incident_adds_up_to_latest", rejection(payable: 25, amount: -25))
    expect breaks_rule("incident_adds_up_to_latest", rejection(payable: 0, amount: -24))
    scene.execute(rejection(payable: 0, amount: -25))
    expect breaks_rule("incident_adds_up_to_latest", stray)

    // The two that were refused used up an id each.
    expect breaks_rule("incident_adds_up_to_latest", claim_after(3, payable: 0, amount: 25))
    scene.execute(claim_after(3, payable: 25, amount: 25))
    expect breaks_rule("incident_adds_up_to_latest", stray)
  })
}

test "a claim that doesn't know of the latest rejection is refused, as an older build's would be" {
  known: Int? = each(none, some(1), some(3))
  with_first_release(() => {
    scene.execute(rejection(payable: 10, amount: -15))
    scene.execute(rejection(payable: 0, amount: -10))
    expect breaks_rule("claim_follows_rejections", claim_after(known, payable: 0, amount: 0))
  })
}

// ## Rows that are final

test "the database refuses a change to an edition" {
  with_server(() => {
    _ = publish_book()
    expect breaks_rule("price_book_is_final", "update price_book set published_at = now()")
  })
}

test "the database keeps an edition, even if no incident uses it" {
  with_server(() => {
    id = publish_book().int_at("id")
    expect breaks_rule("price_book_is_kept", "delete from price_book")
    expect scene.execute("truncate price_book cascade") fails _
    expect owner().get("/price-books/current").int_at("id") == id
  })
}

test "the database keeps claims and payments as they were saved" {
  with_book(() => {
    job = new_job("ann", ["sweep"])
    for _ in 0..2 { _ = job.submit(["sweep"]) }
    expect breaks_rule("claim_is_final", "update claim set due = 1")
    expect breaks_rule("claim_is_kept", "delete from claim where due = 0")
    expect breaks_rule("payment_is_final", "update payment set amount = 1")
    expect breaks_rule("payment_is_kept", "delete from payment")
    expect breaks_rule("incident_is_final", "update incident set shelter = 'S-2'")
  })
}

test "the database keeps a rejection as it was saved" {
  with_first_release(() => {
    scene.execute(rejection(payable: 0, amount: -25))
    expect breaks_rule("rejection_is_final", "update rejection set reason = 'None'")
    expect scene.execute("truncate rejection cascade") fails _

    // No payment refers to this one, and it changes no total.
    scene.execute("""
      insert into rejection (incident_id, claim_id, crew_id, tasks, reason, rejected_by, payable)
      values (1, 1, 2, array['a'], 'Again', 1, 0)
      """)
    expect breaks_rule("rejection_is_kept", "delete from rejection where id = 2")
    expect test_db.rows("select id from rejection").size == 2
  })
}
