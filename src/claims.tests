import keys
import tasks
import server/scenarios { TestClient, kill, start, wait }
import ./payments { ListedPayment }
import ./price_book { Draft }
import ./sample
import ./scene {
  breaks_rule, new_job, owner, paid, publish_book, with_book, with_server, with_tangled_book,
}

with scenarios
with Keys, keys.KeyChecks = scene.test_keys()

fn payments_shown_to(client: TestClient) -> List<ListedPayment> {
  json.decode<List<ListedPayment>>(client.get("/payments").json_at("items"))
}

// Every payment so far, as its crew's id and its amount.
fn all_payments() -> List<(Int, Money)> {
  payments_shown_to(owner()).map(payment => (payment.crew_id, payment.amount))
}

fn payments_of(claim_id: Int) -> List<(Int, Money)> {
  payments_shown_to(owner())
    .filter(payment => payment.claim_id == claim_id)
    .map(payment => (payment.crew_id, payment.amount))
}

fn payable() -> Text { owner().get("/incidents/1").json_at("payable") }

fn total_paid() -> Money { all_payments().sum(payment => payment.1) }

test "sweeping, seals and glass on three days cost what the glass does" {
  with_book(() => {
    job = new_job("ann", ["glass"])
    for (task, due) in [("sweep", "25.00"), ("seals", "40.00"), ("glass", "115.00")] {
      expect job.due_for([task]) == due
      kill()
      wait(24h)
      start([])
    }

    expect job.due_for(["sweep", "glass"]) == "0.00"
    expect total_paid() == 180
  })
}

test "claims are combined across crews, but not across incidents" {
  with_book(() => {
    expect new_job("ann", ["sweep"]).due_for(["sweep"]) == "25.00"
    expect new_job("bo", ["glass"]).due_for(["glass"]) == "155.00"
    expect new_job("cy", ["sweep"], incident: "LATER").due_for(["sweep"]) == "25.00"
  })
}

test "an excess is owed back by the crew whose part came last, and each sees only its own" {
  with_book(() => {
    (ann, bo, cy) = (new_job("ann", ["glass"]), new_job("bo", ["roof"]), new_job("cy", ["refit"]))
    expect [ann.due_for(["glass"]), bo.due_for(["roof"]), cy.due_for(["refit"])]
      == ["180.00", "300.00", "0.00"]
    expect all_payments() == [(ann.crew.id, 180), (bo.crew.id, 300), (bo.crew.id, -80)]
    expect [ann, bo, cy].map(job => job.crew.client.get("/payments").int_at("items.size"))
      == [1, 2, 0]
    expect bo.crew.client.get("/claims").int_at("items.size") == 1
  })
}

test "a cheaper whole lowers the pay for its own part, and for no other work" {
  with_book(() => {
    _ = publish_book(Draft {
      tasks: [
        sample.task("glass", 100),
        sample.task("roof", 100),
        sample.task("reglaze", 90, includes: ["glass"]),
        sample.task("reroof", 80, includes: ["roof"]),
      ],
    })

    (ann, bo, cy) =
      (new_job("ann", ["reglaze"]), new_job("bo", ["roof"]), new_job("cy", ["reroof"]))
    expect [ann.due_for(["glass"]), bo.due_for(["roof"]), ann.due_for(["reglaze"])]
      == ["100.00", "100.00", "-10.00"]
    expect cy.due_for(["reroof"]) == "0.00"
    expect all_payments().last() == (bo.crew.id, -20)
  })
}

test "work that becomes payable again is paid to the crew that did it" {
  with_tangled_book(() => {
    (ann, bo, cy) = (new_job("ann", ["glass"]), new_job("bo", ["board"]), new_job("cy", ["ply"]))
    expect [ann.due_for(["glass"]), bo.due_for(["board"]), cy.due_for(["ply"])]
      == ["180.00", "30.00", "40.00"]
    expect payments_of(2) == [(ann.crew.id, -180), (bo.crew.id, 30)]
    expect payments_of(3) == [(bo.crew.id, -30), (ann.crew.id, 180), (cy.crew.id, 40)]
    expect payable() == "220.00"
    expect paid() == [(ann.crew.id, 180), (cy.crew.id, 40)]
  })
}

test "a duplicate earns a crew nothing, and it sees only its own part of a rise" {
  with_tangled_book(() => {
    (ann, bo) = (new_job("ann", ["seat", "bin"]), new_job("bo", ["seat", "bolts"]))
    expect [ann.due_for(["seat", "bin"]), bo.due_for(["seat", "bolts"])] == ["120.00", "0.00"]
    expect payments_of(2) == [(ann.crew.id, 80)]
    expect payable() == "200.00"
    expect payments_shown_to(bo.crew.client).is_empty()
  })
}

test "a larger combination pays the crew that bore the smaller one's reduction" {
  with_tangled_book(() => {
    (ann, bo, cy) = (new_job("ann", ["seat"]), new_job("bo", ["bin"]), new_job("cy", ["bolts"]))
    expect [ann.due_for(["seat"]), bo.due_for(["bin"]), cy.due_for(["bolts"])]
      == ["100.00", "20.00", "0.00"]
    expect payments_of(3) == [(bo.crew.id, 80)]
    expect paid() == [(ann.crew.id, 100), (bo.crew.id, 100)]
  })
}

test "a crew keeps its pay for other work while exclusions come and go" {
  with_tangled_book(() => {
    (ann, bo, cy) =
      (new_job("ann", ["glass"]), new_job("bo", ["bolts", "board"]), new_job("cy", ["ply"]))
    expect [bo.due_for(["bolts"]), ann.due_for(["glass"]), bo.due_for(["board"])]
      == ["10.00", "180.00", "30.00"]
    expect payments_of(3) == [(ann.crew.id, -180), (bo.crew.id, 30)]
    expect cy.due_for(["ply"]) == "40.00"
    expect payments_of(4) == [(bo.crew.id, -30), (ann.crew.id, 180), (cy.crew.id, 40)]
    expect payable() == "230.00"
  })
}

test "a crew is due the whole rise if its own tasks cover that" {
  with_tangled_book(() => {
    (ann, bo) = (new_job("ann", ["sweep", "bolts"]), new_job("bo", ["glass"]))
    expect [ann.due_for(["sweep"]), bo.due_for(["glass"]), ann.due_for(["bolts"])]
      == ["25.00", "155.00", "10.00"]

    alone = new_job("cy", ["glass", "board", "ply"], incident: "LATER")
    expect [alone.due_for(["glass"]), alone.due_for(["board"]), alone.due_for(["ply"])]
      == ["180.00", "-150.00", "190.00"]
  })
}

test "pay for work that's excluded is taken from its own crew, and no other" {
  with_tangled_book(() => {
    (ann, bo, cy) = (new_job("ann", ["glass"]), new_job("bo", ["board"]), new_job("cy", ["seat"]))
    expect [ann.due_for(["glass"]), cy.due_for(["seat"]), bo.due_for(["board"])]
      == ["180.00", "100.00", "30.00"]
    expect payments_of(3) == [(ann.crew.id, -180), (bo.crew.id, 30)]
    expect (payable(), paid()) == ("130.00", [(bo.crew.id, 30), (cy.crew.id, 100)])
    expect [ann, bo, cy].map(job => job.slip().json_at("adjustment")) == ["-180.00", "0.00", "0.00"]
    expect scene.amounts_at(scene.reject(3), "payments") == [(bo.crew.id, -30), (ann.crew.id, 180)]
  })
}

test "an included task isn't paid out of another crew's combination" {
  lists_sweep = each(true, false)
  with_tangled_book(() => {
    (ann, bo) = (new_job("ann", ["glass"]), new_job("bo", ["seat", "bin"]))
    cy = new_job("cy", ["bolts"])
    if lists_sweep { expect ann.due_for(["sweep"]) == "25.00" }
    expect ann.due_for(["glass"]) == if lists_sweep { "155.00" } else { "180.00" }
    expect [bo.due_for(["seat", "bin"]), cy.due_for(["bolts"])] == ["120.00", "0.00"]
    expect payments_of(if lists_sweep { 4 } else { 3 }) == [(bo.crew.id, 80)]
    expect (payable(), paid()) == ("380.00", [(ann.crew.id, 180), (bo.crew.id, 200)])
  })
}

test "a crew holds the same for two claims as for one, and so does every other" {
  is_split = each(true, false)
  with_tangled_book(() => {
    (ann, bo) = (new_job("ann", ["glass"]), new_job("bo", ["board", "ply"]))
    _ = ann.submit(["glass"])
    if is_split {
      expect [bo.due_for(["board"]), bo.due_for(["ply"])] == ["30.00", "10.00"]
      expect payments_of(3) == [(ann.crew.id, 180), (bo.crew.id, 10)]
    } else {
      expect bo.due_for(["board", "ply"]) == "40.00"
    }

    expect paid() == [(ann.crew.id, 180), (bo.crew.id, 40)]
  })
}

// Each claim is a crew, counting from 0, and one task. Returns each crew's payments, in order.
fn payments_by_crew(claims: [(Size, Text)]) -> List<(Int, Money)> {
  jobs = ["ann", "bo", "cy", "di"].map(name => new_job(name, ["refit", "seat", "bin"]))
  for (crew, task) in claims {
    receipt = json.decode<Receipt>(jobs[crew].submit([task]).body)
    own = payments_of(receipt.id).filter(payment => payment.0 == jobs[crew].crew.id)
    expect receipt.due == own.sum(payment => payment.1)
  }

  all_payments().map(((crew_id, amount)) => (crew_id - jobs[0].crew.id, amount))
}

test "parts and combinations are shared in the order that their tasks were claimed" {
  cases: List<(List<(Size, Text)>, List<(Int, Money)>)> = [
    ([(0, "sweep"), (1, "glass"), (2, "refit")], [(0, 25), (1, 155), (2, 220)]),
    ([(0, "sweep"), (1, "refit"), (2, "glass")], [(0, 25), (1, 375)]),
    ([(0, "seat"), (1, "bin")], [(0, 100), (1, 20)]),
    (
      [(0, "glass"), (1, "roof"), (2, "seat"), (3, "refit")],
      [(0, 180), (1, 300), (2, 100), (1, -80)],
    ),
    ([(0, "glass"), (1, "roof"), (0, "refit")], [(0, 180), (1, 300), (1, -80)]),
  ]
  (claims, expected) = cases[each(0..5)]
  with_tangled_book(() => { expect payments_by_crew(claims) == expected })
}

// Bo's sweep takes from Ann's glass or her door, whichever she listed first.
test "a claim's tasks keep the order that it lists them in, even once one is rejected" {
  (is_door_first, is_rejected) = (each(true, false), each(true, false))
  with_server(() => {
    _ = publish_book(Draft {
      tasks: sample.tangled_draft().tasks + [sample.task("door", 10, includes: ["sweep"])],
    })

    (ann, bo) = (new_job("ann", ["door", "glass", "bolts"]), new_job("bo", ["sweep"]))
    _ = bo.submit(["sweep"])
    (first, last): (Text, Text) = if is_door_first { ("door", "glass") } else { ("glass", "door") }
    claim_id = ann.claim_id_for([first, "bolts", last, first])
    if is_rejected { expect scene.reject(claim_id, ["bolts"]).status() == 201 }

    expect bo.due_for(["sweep"]) == "0.00"
    expect bo.slip().json_at("paid") == if is_door_first { "10.00" } else { "25.00" }
  })
}

test "a part is paid back when its whole turns out to be excluded, and paid again when it isn't" {
  with_tangled_book(() => {
    (ann, bo, cy) = (new_job("ann", ["glass"]), new_job("bo", ["board"]), new_job("cy", ["ply"]))
    expect [ann.due_for(["sweep"]), bo.due_for(["board"]), ann.due_for(["glass"])]
      == ["25.00", "30.00", "-25.00"]
    expect payable() == "30.00"

    expect payments_of(cy.claim_id_for(["ply"]))
      == [(bo.crew.id, -30), (ann.crew.id, 180), (cy.crew.id, 40)]
    expect payable() == "220.00"
  })
}

test "new prices don't reach an incident that's already open" {
  with_book(() => {
    job = new_job("ann", ["glass"])
    _ = job.submit(["sweep"])
    _ = publish_book(Draft { tasks: [sample.task("glass", 999)] })
    expect job.due_for(["glass"]) == "155.00"
  })
}

test "a crew can only claim what was ordered from it" {
  with_book(() => {
    (ann, bo) = (new_job("ann", ["sweep"]), new_job("bo", ["glass"]))
    refusal = ann.submit(["sweep", "glass"])
    expect (refusal.status(), refusal.text_at("field")) == (422, "tasks[1]")
    expect scene.Job { ..bo, crew: ann.crew }.submit(["glass"]).status() == 404
    expect owner().get("/claims").int_at("items.size") == 0
  })
}

test "a claim has to spell a task as its order does, and not even the owner can claim for a crew" {
  with_tangled_book(() => {
    ann = new_job("ann", ["seat", "glass", "seat"])
    expect ann.crew.client.get("/work-orders/{ann.order_id}").json_at("tasks") == `["seat","glass"]`

    refusal = ann.submit(["Seat"])
    expect (refusal.status(), refusal.text_at("code"), refusal.text_at("field"))
      == (422, "not_ordered", "tasks[0]")
    expect owner().post("/claims", ann.claim_body(["seat"])).status() == 404
    expect owner().get("/claims").int_at("items.size") == 0
  })
}

test "crews that claim at once are paid one combined rate between them" {
  with_book(() => {
    parts: List<Text> = ["sweep", "seals", "glass", "glass"]
    jobs = parts.map(part => new_job(part, [part]))
    statuses = tasks.map_index(jobs.size, at => jobs[at].submit([parts[at]]).status())
    expect statuses.all(status => status == 201)
    expect total_paid() == 180
  })
}

test "whatever fails, a claim that's retried is saved once, with its payment" {
  set_time_limit(5m)
  with_book(() => {
    var job = new_job("ann", ["glass"])
    _ = job.submit(["sweep"])
    job.crew.client = job.crew.client.with_header("idempotency-key", "k")
    _ = simulate(() => job.submit(["glass"]))
    expect job.due_for(["glass"]) == "155.00"
    expect owner().get("/claims").int_at("items.size") == 2
    expect total_paid() == 180
  })
}

test "a crew can't use one idempotency key for two claims, but another crew can use it too" {
  with_tangled_book(() => {
    var ann = new_job("ann", ["seat", "glass"]), bo = new_job("bo", ["bin"])
    ann.crew.client = ann.crew.client.with_header("idempotency-key", "k")
    bo.crew.client = bo.crew.client.with_header("idempotency-key", "k")
    expect ann.due_for(["seat"]) == "100.00"

    refusal = ann.submit(["glass"])
    expect (refusal.status(), refusal.text_at("code")) == (409, "key_reused")
    expect owner().get("/claims").int_at("items.size") == 1
    expect all_payments() == [(ann.crew.id, 100)]
    expect bo.due_for(["bin"]) == "20.00"
  })
}

test "a work order has a quota of claims" {
  with_book(() => {
    job = new_job("ann", ["sweep"])
    _ = job.submit(["sweep"])
    scene.execute("""
      insert into claim (incident_id, work_order_id, crew_id, tasks, due, payable)
      select incident_id, work_order_id, crew_id, tasks, 0, payable
      from claim, generate_series(1, 998)
      """)
    expect job.submit(["sweep"]).status() == 201
    expect job.submit(["sweep"]).text_at("code") == "too_many_claims"

    // A claim with nothing standing still counts.
    expect scene.reject(1).status() == 201
    expect job.submit(["sweep"]).text_at("code") == "too_many_claims"
  })
}

test "the database keeps claims and payments as they were saved" {
  with_book(() => {
    job = new_job("ann", ["sweep"])
    for _ in 0..2 { _ = job.submit(["sweep"]) }
    expect breaks_rule("claim_is_final", "update claim set due = 1")
    expect breaks_rule("claim_is_kept", "delete from claim where due = 0")
    expect breaks_rule("payment_is_final", "update payment set amount = 1")
    expect breaks_rule("payment_is_kept", "delete from payment")
    expect breaks_rule("incident_is_final", "update incident set shelter = 'S-2'")
  })
}
