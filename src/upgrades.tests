// Starts the server on databases that earlier releases wrote.
import keys
import sql
import server/scenarios
import server/test_db
import ./database { Migrations }
import ./main as server_main
import ./scene { breaks_rule, new_job, owner }

with scenarios
with Keys, keys.KeyChecks = scene.test_keys()

// How many of database.stet's steps each release had. Steps are only ever added at the end.
table Release     | step_count: Size {
  first           | 12  // Its last step was payment_is_kept.
  before_earnings | 30  // Its last step was add_order_canceled, and pay_by_earnings came next.
}

// This is written out, since it has to stay as those releases stored it.
const old_book: Sql = """
  insert into price_book (contents) values ('\{
    "tasks": [
      \{"code": "a", "name": "A", "price": 25\},
      \{"code": "b", "name": "B", "price": 40\},
      \{"code": "glass", "name": "Glass", "price": 180, "includes": ["sweep"]\},
      \{"code": "sweep", "name": "Sweep", "price": 25\},
      \{"code": "board", "name": "Board", "price": 30, "excludes": ["glass"]\},
      \{"code": "ply", "name": "Ply", "price": 40, "excludes": ["board"]\},
      \{"code": "seat", "name": "Seat", "price": 100\},
      \{"code": "bolts", "name": "Bolts", "price": 10\}]\}')
  """

// Ann, Bo and Cy are crews 2, 3 and 4.
const old_crews_and_incident: Sql = """
  insert into account (name, role, token_hash) values
    ('ann', 'crew', sha256('token of ann')),
    ('bo', 'crew', null),
    ('cy', 'crew', sha256('token of cy'));
  insert into incident (shelter, reference, price_book_id) values ('S-1', 'STORM', 1)
  """

fn with_upgrade(release: Release, rows: Sql, scene: fn()) {
  steps = Migrations.steps[..release.step_count]
  test_db.run(server_main.main, steps, inserts: [old_book, old_crews_and_incident, rows], scene)
}

fn job_of(name: Str, crew_id: Int, order_id: Int) -> scene.Job {
  crew = scene.Account { id: crew_id, client: scene.with_token(name, "token of {name}") }
  scene.Job { crew, order_id }
}

// ## The first release, whose claims have no payable amount

// Crew 2 has been paid 25.00 for one claim.
pub fn with_first_release(scene: fn()) {
  rows: Sql = """
    insert into work_order (incident_id, crew_id, tasks) values (1, 2, array['a']);
    insert into claim (incident_id, work_order_id, crew_id, tasks, due)
    values (1, 1, 2, array['a'], 25);
    insert into payment (incident_id, claim_id, crew_id, amount) values (1, 1, 2, 25)
    """
  with_upgrade(:first, rows, scene)
}

test "an incident that the first release saved carries on, and is checked from its next claim" {
  with_first_release(() => {
    shown = owner().get("/incidents/1")
    expect (shown.json_at("payable"), shown.json_at("paid.0.amount")) == ("25.00", "25.00")
    expect new_job("bo", ["a", "b"]).due_for(["a", "b"]) == "40.00"
    expect breaks_rule(
      "incident_adds_up_to_latest",
      "insert into payment (incident_id, claim_id, crew_id, amount) values (1, 2, 2, 1)",
    )
  })
}

test "a token that the first release stored for the first account ends, and others are kept" {
  stored: Sql = "update account set token_hash = sha256('token of admin') where id = 1"
  with_upgrade(:first, stored, () => {
    expect scene.with_token("admin", "token of admin").get("/claims").status() == 401
    expect scene.with_token("ann", "token of ann").get("/claims").status() == 200
    expect breaks_rule(
      "admin_has_no_stored_token",
      "update account set token_hash = sha256('') where id = 1",
    )
    expect owner().get("/claims").status() == 200
  })
}

// The first release left crew 2 with 30.00 for glass, and crew 4 with 190.00 for ply at 40.00.
fn with_overpaid_crew(scene: fn()) {
  rows: Sql = """
    insert into work_order (incident_id, crew_id, tasks)
    values (1, 2, array['glass']), (1, 3, array['board']), (1, 4, array['ply', 'bolts']);
    insert into claim (incident_id, work_order_id, crew_id, tasks, due)
    values (1, 1, 2, array['glass'], 180), (1, 2, 3, array['board'], 0), (1, 3, 4, array['ply'], 190);
    insert into payment (incident_id, claim_id, crew_id, amount)
    values (1, 1, 2, 180), (1, 2, 2, -150), (1, 3, 4, 190)
    """
  with_upgrade(:first, rows, scene)
}

fn overpaid_job() -> scene.Job { job_of("cy", 4, order_id: 3) }

test "a crew that the first release overpaid pays that back at the next claim" {
  with_overpaid_crew(() => {
    expect scene.paid() == [(2, 30), (4, 190)]
    expect overpaid_job().due_for(["bolts"]) == "-140.00"
    expect scene.paid() == [(2, 180), (4, 50)]

    reply = scene.reject(4)
    expect (reply.json_at("payable"), scene.amounts_at(reply, "payments")) == ("220.00", [(4, -10)])
  })
}

test "a slip shows what the first release overpaid as an adjustment" {
  with_overpaid_crew(() => {
    slip = overpaid_job().slip()
    expect ["claimed", "reductions", "adjustment", "paid"].map(field => slip.json_at(field))
      == ["40.00", "[]", "150.00", "190.00"]
  })
}

test "one of the first release's claims can be rejected, though none has a payable amount" {
  with_overpaid_crew(() => {
    expect scene.amounts_at(scene.reject(2), "payments") == [(4, -150), (2, 150)]
    expect overpaid_job().due_for(["bolts"]) == "10.00"
  })
}

// ## The last release that paid crews by turns, and not by what their tasks earn

// Crew 2 holds 130.00 for excluded glass in one incident, and 55.00 for an itemized claim in
// another.
fn with_pay_by_turns(scene: fn()) {
  rows: Sql = """
    insert into incident (shelter, reference, price_book_id) values ('S-1', 'LATER', 1);
    insert into work_order (incident_id, crew_id, tasks) values
      (1, 2, array['glass']), (1, 3, array['board']), (1, 4, array['seat']),
      (2, 2, array['sweep', 'glass', 'board']);
    with claims as (
      insert into claim (incident_id, work_order_id, crew_id, tasks, due, payable) values
        (1, 1, 2, array['glass'], 180, 180), (1, 3, 4, array['seat'], 100, 280),
        (1, 2, 3, array['board'], 0, 130), (2, 4, 2, array['sweep', 'glass', 'board'], 55, 55))
    insert into payment (incident_id, claim_id, crew_id, amount)
    values (1, 1, 2, 180), (1, 2, 4, 100), (1, 3, 4, -100), (1, 3, 2, -50), (2, 4, 2, 55)
    """
  with_upgrade(:before_earnings, rows, scene)
}

test "pay that went to the wrong crew stands until its incident's next claim" {
  with_pay_by_turns(() => {
    expect (scene.paid(), owner().get("/payments").int_at("items.size")) == ([(2, 130)], 5)
    expect job_of("cy", 4, order_id: 3).due_for(["seat"]) == "100.00"
    expect scene.payments()[5..] == [(2, -130), (3, 30), (4, 100)]
  })
}

test "pay for itemizing is an adjustment until its incident's next claim or rejection" {
  is_rejected = each(false, true)
  with_pay_by_turns(() => {
    (statement, slip) = (owner().get("/incidents/2"), owner().get("/incidents/2/slips/2"))
    expect (statement.json_at("payable"), scene.amounts_at(statement, "paid"))
      == ("30.00", [(2, 55)])
    expect (slip.json_at("paid"), slip.json_at("adjustment")) == ("55.00", "25.00")

    if is_rejected {
      expect scene.amounts_at(scene.reject(4, ["sweep"]), "payments") == [(2, -25)]
    } else {
      expect job_of("ann", 2, order_id: 4).due_for(["board"]) == "-25.00"
    }

    expect owner().get("/incidents/2/slips/2").json_at("adjustment") == "0.00"
    expect scene.paid() == [(2, 130)]
  })
}
