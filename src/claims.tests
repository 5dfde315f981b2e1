// Tests of the route. payments.tests has the stories of who is paid what.
import keys
import tasks
import server/scenarios { TestClient, kill, start, wait }
import ./price_book { Draft }
import ./sample
import ./scene { new_job, owner, payments, publish_book, with_book, with_tangled_book }

with scenarios
with Keys, keys.KeyChecks = scene.test_keys()

fn total_paid() -> Money { payments().sum(payment => payment.1) }

test "sweeping, seals and glass on three days cost what the glass does" {
  with_book(() => {
    job = new_job("ann", ["glass"])
    for (task, due) in [("sweep", "25.00"), ("seals", "40.00"), ("glass", "115.00")] {
      expect job.due_for([task]) == due
      kill()
      wait(24h)
      start([])
    }

    expect job.due_for(["sweep", "glass"]) == "0.00"
    expect total_paid() == 180
  })
}

test "claims are combined across crews, but not across incidents" {
  with_book(() => {
    expect new_job("ann", ["sweep"]).due_for(["sweep"]) == "25.00"
    expect new_job("bo", ["glass"]).due_for(["glass"]) == "155.00"
    expect new_job("cy", ["sweep"], incident: "LATER").due_for(["sweep"]) == "25.00"
  })
}

test "new prices don't reach an incident that's already open" {
  with_book(() => {
    job = new_job("ann", ["glass"])
    _ = job.submit(["sweep"])
    _ = publish_book(Draft { tasks: [sample.task("glass", 999)] })
    expect job.due_for(["glass"]) == "155.00"
  })
}

test "a crew can only claim what was ordered from it" {
  with_book(() => {
    (ann, bo) = (new_job("ann", ["sweep"]), new_job("bo", ["glass"]))
    refusal = ann.submit(["sweep", "glass"])
    expect (refusal.status(), refusal.text_at("field")) == (422, "tasks[1]")
    expect scene.Job { ..bo, crew: ann.crew }.submit(["glass"]).status() == 404
    expect owner().get("/claims").int_at("items.size") == 0
  })
}

test "a claim has to spell a task as its order does, and not even the owner can claim for a crew" {
  with_tangled_book(() => {
    ann = new_job("ann", ["seat", "glass", "seat"])
    expect ann.crew.client.get("/work-orders/{ann.order_id}").json_at("tasks") == `["seat","glass"]`

    refusal = ann.submit(["Seat"])
    expect (refusal.status(), refusal.text_at("code"), refusal.text_at("field"))
      == (422, "not_ordered", "tasks[0]")
    expect owner().post("/claims", ann.claim_body(["seat"])).status() == 404
    expect owner().get("/claims").int_at("items.size") == 0
  })
}

test "crews that claim at once are paid one combined rate between them" {
  with_book(() => {
    parts: List<Text> = ["sweep", "seals", "glass", "glass"]
    jobs = parts.map(part => new_job(part, [part]))
    statuses = tasks.map_index(jobs.size, at => jobs[at].submit([parts[at]]).status())
    expect statuses.all(status => status == 201)
    expect total_paid() == 180
  })
}

test "whatever fails, a claim that's retried is saved once, with its payment" {
  set_time_limit(5m)
  with_book(() => {
    var job = new_job("ann", ["glass"])
    _ = job.submit(["sweep"])
    job.crew.client = job.crew.client.with_header("idempotency-key", "k")
    _ = simulate(() => job.submit(["glass"]))
    expect job.due_for(["glass"]) == "155.00"
    expect owner().get("/claims").int_at("items.size") == 2
    expect total_paid() == 180
  })
}

test "a crew can't use one idempotency key for two claims, but another crew can use it too" {
  with_tangled_book(() => {
    var ann = new_job("ann", ["seat", "glass"]), bo = new_job("bo", ["bin"])
    ann.crew.client = ann.crew.client.with_header("idempotency-key", "k")
    bo.crew.client = bo.crew.client.with_header("idempotency-key", "k")
    expect ann.due_for(["seat"]) == "100.00"

    refusal = ann.submit(["glass"])
    expect (refusal.status(), refusal.text_at("code")) == (409, "key_reused")
    expect owner().get("/claims").int_at("items.size") == 1
    expect payments() == [(ann.crew.id, 100)]
    expect bo.due_for(["bin"]) == "20.00"
  })
}

test "a work order has a quota of claims" {
  with_book(() => {
    job = new_job("ann", ["sweep"])
    _ = job.submit(["sweep"])
    scene.execute("""
      insert into claim (incident_id, work_order_id, crew_id, tasks, due, payable)
      select incident_id, work_order_id, crew_id, tasks, 0, payable
      from claim, generate_series(1, 998)
      """)
    expect job.submit(["sweep"]).status() == 201
    expect job.submit(["sweep"]).text_at("code") == "too_many_claims"

    // A claim with nothing standing still counts.
    expect scene.reject(1).status() == 201
    expect job.submit(["sweep"]).text_at("code") == "too_many_claims"
  })
}
