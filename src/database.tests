import keys
import sql
import server/scenarios
import server/test_db
import ./main as server_main
import ./scene { breaks_rule, new_job, owner, with_book }

with scenarios
with Keys, keys.KeyChecks = scene.test_keys()

test "an incident's payments have to add up to its payable amount" {
  with_book(() => {
    (ann, bo) = (new_job("ann", ["glass"]), new_job("bo", ["glass"]))
    expect [ann.due_for(["sweep"]), ann.due_for(["seals"])] == ["25.00", "40.00"]

    // One has a payment that nothing was priced for, and the other a price that isn't paid.
    expect breaks_rule(
      "incident_adds_up",
      """
        insert into payment (incident_id, claim_id, crew_id, amount) values (1, 1, {bo.crew.id}, 0.01)
        """,
    )
    expect breaks_rule(
      "incident_adds_up",
      """
        insert into claim (incident_id, work_order_id, crew_id, tasks, due, payable)
        values (1, {bo.order_id}, {bo.crew.id}, array['glass'], 115, 180)
        """,
    )
    expect bo.due_for(["glass"]) == "115.00"
  })
}

test "a claim with no payable amount is refused, and so its payment is too" {
  with_book(() => {
    ann = new_job("ann", ["glass"])
    expect breaks_rule(
      "claim_has_payable",
      """
        with added as (
          insert into claim (incident_id, work_order_id, crew_id, tasks, due)
          values (1, {ann.order_id}, {ann.crew.id}, array['glass'], 9999) returning id)
        insert into payment (incident_id, claim_id, crew_id, amount)
        select 1, id, {ann.crew.id}, 9999 from added
        """,
    )
    expect ["/claims", "/payments"].all(list => owner().get(list).int_at("items.size") == 0)
  })
}

test "a crew can't pay back more than it got for the incident, whatever it got for others" {
  with_book(() => {
    (ann, bo) = (new_job("ann", ["sweep"]), new_job("bo", ["glass"], incident: "LATER"))
    expect [ann.due_for(["sweep"]), ann.due_for(["sweep"]), bo.due_for(["glass"])]
      == ["25.00", "0.00", "180.00"]
    expect breaks_rule(
      "crew_stays_in_credit",
      """
        insert into payment (incident_id, claim_id, crew_id, amount)
        values (1, 2, {ann.crew.id}, 0.01), (1, 2, {bo.crew.id}, -0.01)
        """,
    )
  })
}

const first_release_steps = 12

const first_release_rows: Sql = """
  insert into account (name, role) values ('ann', 'crew');
  insert into price_book (contents)
  values ('\{"tasks":[\{"code":"a","name":"A","price":25\},\{"code":"b","name":"B","price":40\}]\}');
  insert into incident (shelter, reference, price_book_id) values ('S-1', 'STORM', 1);
  insert into work_order (incident_id, crew_id, tasks) values (1, 2, array['a']);
  insert into claim (incident_id, work_order_id, crew_id, tasks, due)
  values (1, 1, 2, array['a'], 25);
  insert into payment (incident_id, claim_id, crew_id, amount) values (1, 1, 2, 25)
  """

fn with_first_release(scene: fn()) {
  steps = Migrations.steps[..first_release_steps]
  test_db.run(server_main.main, steps, inserts: [first_release_rows], scene)
}

test "an incident that the first release saved carries on, and is checked from its next claim" {
  with_first_release(() => {
    shown = owner().get("/incidents/1")
    expect (shown.json_at("payable"), shown.json_at("paid.0.amount")) == ("25.00", "25.00")
    expect new_job("bo", ["a", "b"]).due_for(["a", "b"]) == "40.00"
    expect breaks_rule(
      "incident_adds_up",
      "insert into payment (incident_id, claim_id, crew_id, amount) values (1, 2, 2, 1)",
    )
  })
}

// The first release left crew 2 with 30.00 for glass, and crew 4 with 190.00 for ply at 40.00.
fn with_overpaid_crew(scene: fn()) {
  book: Sql = """
    insert into price_book (contents) values ('\{
      "tasks": [
        \{"code": "glass", "name": "Glass", "price": 180\},
        \{"code": "board", "name": "Board", "price": 30, "excludes": ["glass"]\},
        \{"code": "ply", "name": "Ply", "price": 40, "excludes": ["board"]\},
        \{"code": "bolts", "name": "Bolts", "price": 10\}]\}')
    """
  rows: Sql = """
    insert into account (name, role, token_hash)
    values ('ann', 'crew', null), ('bo', 'crew', null), ('cy', 'crew', sha256('token of cy'));
    insert into incident (shelter, reference, price_book_id) values ('S-1', 'STORM', 1);
    insert into work_order (incident_id, crew_id, tasks)
    values (1, 2, array['glass']), (1, 3, array['board']), (1, 4, array['ply', 'bolts']);
    insert into claim (incident_id, work_order_id, crew_id, tasks, due)
    values (1, 1, 2, array['glass'], 180), (1, 2, 3, array['board'], 0), (1, 3, 4, array['ply'], 190);
    insert into payment (incident_id, claim_id, crew_id, amount)
    values (1, 1, 2, 180), (1, 2, 2, -150), (1, 3, 4, 190)
    """
  steps = Migrations.steps[..first_release_steps]
  test_db.run(server_main.main, steps, inserts: [book, rows], scene)
}

fn job_of(name: Str, crew_id: Int, order_id: Int) -> scene.Job {
  crew = scene.Account { id: crew_id, client: scene.with_token(name, "token of {name}") }
  scene.Job { crew, order_id }
}

fn overpaid_job() -> scene.Job { job_of("cy", 4, order_id: 3) }

test "a crew that the first release overpaid pays that back at the next claim" {
  with_overpaid_crew(() => {
    expect scene.paid() == [(2, 30), (4, 190)]
    expect overpaid_job().due_for(["bolts"]) == "-140.00"
    expect scene.paid() == [(2, 180), (4, 50)]

    reply = scene.reject(4)
    expect (reply.json_at("payable"), scene.amounts_at(reply, "payments")) == ("220.00", [(4, -10)])
  })
}

test "a slip shows what the first release overpaid as an adjustment" {
  with_overpaid_crew(() => {
    slip = overpaid_job().slip()
    expect ["claimed", "reductions", "adjustment", "paid"].map(field => slip.json_at(field))
      == ["40.00", "[]", "150.00", "190.00"]
  })
}

test "one of the first release's claims can be rejected, though none has a payable amount" {
  with_overpaid_crew(() => {
    expect scene.amounts_at(scene.reject(2), "payments") == [(4, -150), (2, 150)]
    expect overpaid_job().due_for(["bolts"]) == "10.00"
  })
}

const steps_before_earnings = 30

// Crew 2 holds 130.00 for excluded glass in one incident, and 55.00 for an itemized claim in
// another.
fn with_pay_by_turns(scene: fn()) {
  book: Sql = """
    insert into price_book (contents) values ('\{
      "tasks": [
        \{"code": "glass", "name": "Glass", "price": 180, "includes": ["sweep"]\},
        \{"code": "sweep", "name": "Sweep", "price": 25\},
        \{"code": "board", "name": "Board", "price": 30, "excludes": ["glass"]\},
        \{"code": "seat", "name": "Seat", "price": 100\}]\}')
    """
  rows: Sql = """
    insert into account (name, role, token_hash) values
      ('ann', 'crew', sha256('token of ann')), ('bo', 'crew', null),
      ('cy', 'crew', sha256('token of cy'));
    insert into incident (shelter, reference, price_book_id)
    values ('S-1', 'STORM', 1), ('S-1', 'LATER', 1);
    insert into work_order (incident_id, crew_id, tasks) values
      (1, 2, array['glass']), (1, 3, array['board']), (1, 4, array['seat']),
      (2, 2, array['sweep', 'glass', 'board']);
    with claims as (
      insert into claim (incident_id, work_order_id, crew_id, tasks, due, payable) values
        (1, 1, 2, array['glass'], 180, 180), (1, 3, 4, array['seat'], 100, 280),
        (1, 2, 3, array['board'], 0, 130), (2, 4, 2, array['sweep', 'glass', 'board'], 55, 55))
    insert into payment (incident_id, claim_id, crew_id, amount)
    values (1, 1, 2, 180), (1, 2, 4, 100), (1, 3, 4, -100), (1, 3, 2, -50), (2, 4, 2, 55)
    """
  test_db.run(
    server_main.main,
    Migrations.steps[..steps_before_earnings],
    inserts: [book, rows],
    scene,
  )
}

test "pay that went to the wrong crew stands until its incident's next claim" {
  with_pay_by_turns(() => {
    expect (scene.paid(), owner().get("/payments").int_at("items.size")) == ([(2, 130)], 5)
    expect job_of("cy", 4, order_id: 3).due_for(["seat"]) == "100.00"
    expect scene.payments()[5..] == [(2, -130), (3, 30), (4, 100)]
  })
}

test "pay for itemizing is an adjustment until its incident's next claim or rejection" {
  is_rejected = each(false, true)
  with_pay_by_turns(() => {
    (statement, slip) = (owner().get("/incidents/2"), owner().get("/incidents/2/slips/2"))
    expect (statement.json_at("payable"), scene.amounts_at(statement, "paid"))
      == ("30.00", [(2, 55)])
    expect (slip.json_at("paid"), slip.json_at("adjustment")) == ("55.00", "25.00")

    if is_rejected {
      expect scene.amounts_at(scene.reject(4, ["sweep"]), "payments") == [(2, -25)]
    } else {
      expect job_of("ann", 2, order_id: 4).due_for(["board"]) == "-25.00"
    }

    expect owner().get("/incidents/2/slips/2").json_at("adjustment") == "0.00"
    expect scene.paid() == [(2, 130)]
  })
}

type Dodge = omit_payable | null_payable | erase_payable | pay_old_claim | pay_backdated_claim

// These are for the first release's rows, and crew 3.
fn Dodge.statement(self) -> sql.Statement {
  match self {
    :omit_payable => """
      insert into claim (incident_id, work_order_id, crew_id, tasks, due)
      values (1, 1, 2, array['a'], 0)
      """
    :null_payable => """
      insert into claim (incident_id, work_order_id, crew_id, tasks, due, payable, claimed_at)
      values (1, 1, 2, array['a'], 0, null, '2020-01-01')
      """
    :erase_payable => "update claim set payable = null where id = (select max(id) from claim)"
    :pay_old_claim => """
      insert into payment (incident_id, claim_id, crew_id, amount) values (1, 1, 3, 9999)
      """
    :pay_backdated_claim => """
      with backdated as (
        insert into claim (id, incident_id, work_order_id, crew_id, tasks, due, payable)
        values (0, 1, 1, 2, array['a'], 9999, 25) returning id)
      insert into payment (incident_id, claim_id, crew_id, amount)
      select 1, id, 2, 9999 from backdated
      """
  }
}

table rule_against(dodge: Dodge, has_payable: Bool) -> Str {
  :omit_payable or :null_payable or :erase_payable | _ => "claim_has_payable"
  _ | true  => "incident_adds_up"
  _ | false => "payment_is_checked"
}

test "no write gets around the check of totals, whichever release saved the last claim" {
  (dodge, has_payable) = (each(Dodge.all), each(false, true))
  with_first_release(() => {
    bo = new_job("bo", ["a", "b"])
    if has_payable { expect bo.due_for(["a"]) == "0.00" }

    expect breaks_rule(rule_against(dodge, has_payable), dodge.statement())
    expect bo.due_for(["b"]) == "40.00"
  })
}

test "a token that the first release stored for the first account ends, and others are kept" {
  tokens: Sql = "update account set token_hash = sha256(convert_to('token of ' || name, 'utf8'))"
  steps = Migrations.steps[..first_release_steps]
  test_db.run(server_main.main, steps, inserts: [first_release_rows, tokens], () => {
    expect scene.with_token("admin", "token of admin").get("/claims").status() == 401
    expect scene.with_token("ann", "token of ann").get("/claims").status() == 200
    expect scene.execute("update account set token_hash = sha256('') where id = 1") fails _
    expect owner().get("/claims").status() == 200
  })
}

// Rejects the first claim, which is crew 2's, with one payment to that crew.
fn rejection(payable: Int, amount: Int) -> sql.Statement {
  """
    with added as (
      insert into rejection
        (incident_id, claim_id, crew_id, tasks, reason, rejected_by, payable, paid_crews)
      values (1, 1, 2, array['a'], 'Wrong shelter', 1, {payable}, array[]::bigint[]) returning id)
    insert into payment (incident_id, claim_id, rejection_id, crew_id, amount)
    select 1, 1, id, 2, {amount} from added
    """
}

// Another claim by crew 2, with one payment to it.
fn claim_after(rejection_id: Int?, payable: Int, amount: Int) -> sql.Statement {
  """
    with added as (
      insert into claim (incident_id, work_order_id, crew_id, tasks, due, payable, last_rejection_id)
      values (1, 1, 2, array['a'], {amount}, {payable}, {rejection_id}) returning id)
    insert into payment (incident_id, claim_id, crew_id, amount) select 1, id, 2, {amount} from added
    """
}

test "payments have to add up to the latest claim or rejection, whichever release came before" {
  has_payable = each(false, true)
  with_first_release(() => {
    bo = new_job("bo", ["a"])
    if has_payable { expect bo.due_for(["a"]) == "0.00" }
    stray: sql.Statement =
      "insert into payment (incident_id, claim_id, crew_id, amount) values (1, 1, 3, 25)"

    expect breaks_rule("incident_adds_up", rejection(payable: 25, amount: -25))
    expect breaks_rule("incident_adds_up", rejection(payable: 0, amount: -24))
    scene.execute(rejection(payable: 0, amount: -25))
    expect breaks_rule("incident_adds_up", stray)

    // The two that were refused used up an id each.
    expect breaks_rule("incident_adds_up", claim_after(3, payable: 0, amount: 25))
    scene.execute(claim_after(3, payable: 25, amount: 25))
    expect breaks_rule("incident_adds_up", stray)
  })
}

test "a claim that doesn't know of the latest rejection is refused, as an older build's would be" {
  known: Int? = each(none, some(1), some(3))
  with_first_release(() => {
    scene.execute(rejection(payable: 10, amount: -15))
    scene.execute(rejection(payable: 0, amount: -10))
    expect breaks_rule("claim_follows_rejections", claim_after(known, payable: 0, amount: 0))
  })
}

test "the database keeps a rejection as it was saved" {
  with_first_release(() => {
    scene.execute(rejection(payable: 0, amount: -25))
    expect breaks_rule("rejection_is_final", "update rejection set reason = 'None'")
    expect scene.execute("truncate rejection cascade") fails _

    // No payment refers to this one, and it changes no total.
    scene.execute("""
      insert into rejection
        (incident_id, claim_id, crew_id, tasks, reason, rejected_by, payable, paid_crews)
      values (1, 1, 2, array['a'], 'Again', 1, 0, array[]::bigint[])
      """)
    expect breaks_rule("rejection_is_kept", "delete from rejection where id = 2")
    expect test_db.rows("select id from rejection").size == 2
  })
}
