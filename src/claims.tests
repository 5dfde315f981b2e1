import keys
import tasks
import server/scenarios { kill, start, wait }
import ./price_book { Draft }
import ./sample
import ./scene { breaks_rule, new_job, owner, publish_book, with_book }

with scenarios
with Keys, keys.KeyChecks = scene.test_keys()

// Every payment so far, as its crew's id and its amount.
fn payments() -> List<(Int, Money)> {
  json.decode<List<Payment>>(owner().get("/payments").json_at("items"))
    .map(payment => (payment.crew_id, payment.amount))
}

fn total_paid() -> Money { payments().sum(payment => payment.1) }

test "sweeping, seals and glass on three days cost what the glass does" {
  with_book(() => {
    job = new_job("ann", ["glass"])
    for (task, due) in [("sweep", "25.00"), ("seals", "40.00"), ("glass", "115.00")] {
      expect job.due_for([task]) == due
      kill()
      wait(24h)
      start([])
    }

    expect job.due_for(["sweep", "glass"]) == "0.00"
    expect total_paid() == 180
  })
}

test "claims are combined across crews, but not across incidents" {
  with_book(() => {
    expect new_job("ann", ["sweep"]).due_for(["sweep"]) == "25.00"
    expect new_job("bo", ["glass"]).due_for(["glass"]) == "155.00"
    expect new_job("cy", ["sweep"], incident: "LATER").due_for(["sweep"]) == "25.00"
  })
}

test "an excess is owed back by the crew that was paid last, and each sees only its own" {
  with_book(() => {
    (ann, bo, cy) = (new_job("ann", ["glass"]), new_job("bo", ["roof"]), new_job("cy", ["refit"]))
    expect [ann.due_for(["glass"]), bo.due_for(["roof"]), cy.due_for(["refit"])]
      == ["180.00", "300.00", "0.00"]
    expect payments() == [(ann.crew.id, 180), (bo.crew.id, 300), (bo.crew.id, -80)]
    expect [ann, bo, cy].map(job => job.crew.client.get("/payments").int_at("items.size"))
      == [1, 2, 0]
    expect bo.crew.client.get("/claims").int_at("items.size") == 1
  })
}

test "paying back doesn't make a crew the one that was paid last" {
  with_book(() => {
    _ = publish_book(Draft {
      tasks: [
        sample.task("glass", 100),
        sample.task("roof", 100),
        sample.task("reglaze", 90, includes: ["glass"]),
        sample.task("reroof", 80, includes: ["roof"]),
      ],
    })

    (ann, bo, cy) =
      (new_job("ann", ["reglaze"]), new_job("bo", ["roof"]), new_job("cy", ["reroof"]))
    expect [ann.due_for(["glass"]), bo.due_for(["roof"]), ann.due_for(["reglaze"])]
      == ["100.00", "100.00", "-10.00"]
    expect cy.due_for(["reroof"]) == "0.00"
    expect payments().last() == (bo.crew.id, -20)
  })
}

test "new prices don't reach an incident that's already open" {
  with_book(() => {
    job = new_job("ann", ["glass"])
    _ = job.submit(["sweep"])
    _ = publish_book(Draft { tasks: [sample.task("glass", 999)] })
    expect job.due_for(["glass"]) == "155.00"
  })
}

test "a crew can only claim what was ordered from it" {
  with_book(() => {
    (ann, bo) = (new_job("ann", ["sweep"]), new_job("bo", ["glass"]))
    refusal = ann.submit(["sweep", "glass"])
    expect (refusal.status(), refusal.text_at("field")) == (422, "tasks[1]")
    expect scene.Job { ..bo, crew: ann.crew }.submit(["glass"]).status() == 404
    expect owner().get("/claims").int_at("items.size") == 0
  })
}

test "crews that claim at once are paid one combined rate between them" {
  with_book(() => {
    parts: List<Text> = ["sweep", "seals", "glass", "glass"]
    jobs = parts.map(part => new_job(part, [part]))
    statuses = tasks.map_index(jobs.size, at => jobs[at].submit([parts[at]]).status())
    expect statuses.all(status => status == 201)
    expect total_paid() == 180
  })
}

test "whatever fails, a claim that's retried is saved once, with its payment" {
  set_time_limit(5m)
  with_book(() => {
    var job = new_job("ann", ["glass"])
    _ = job.submit(["sweep"])
    job.crew.client = job.crew.client.with_header("idempotency-key", "k")
    _ = simulate(() => job.submit(["glass"]))
    expect job.due_for(["glass"]) == "155.00"
    expect owner().get("/claims").int_at("items.size") == 2
    expect total_paid() == 180
  })
}

test "a work order has a quota of claims" {
  with_book(() => {
    job = new_job("ann", ["sweep"])
    _ = job.submit(["sweep"])
    scene.execute("""
      insert into claim (incident_id, work_order_id, crew_id, tasks, due)
      select incident_id, work_order_id, crew_id, tasks, 0 from claim, generate_series(1, 998)
      """)
    expect job.submit(["sweep"]).status() == 201
    expect job.submit(["sweep"]).text_at("code") == "too_many_claims"
  })
}

test "the database keeps claims and payments as they were saved" {
  with_book(() => {
    job = new_job("ann", ["sweep"])
    for _ in 0..2 { _ = job.submit(["sweep"]) }
    expect breaks_rule("claim_is_final", "update claim set due = 1")
    expect breaks_rule("claim_is_kept", "delete from claim where due = 0")
    expect breaks_rule("payment_is_final", "update payment set amount = 1")
    expect breaks_rule("payment_is_kept", "delete from payment")
    expect breaks_rule("incident_is_final", "update incident set shelter = 'S-2'")
  })
}
