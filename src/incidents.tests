import keys
import tasks
import server/scenarios { anonymous }
import ./sample
import ./scene { Job, new_account, new_job, order, owner, shown, with_book, with_tangled_book }

with scenarios
with Keys, keys.KeyChecks = scene.test_keys()

test "a supervisor sees what's payable, why it was reduced and what's undone" {
  with_book(() => {
    (ann, bo) = (new_job("ann", ["sweep", "wash"]), new_job("bo", ["glass", "paint"]))
    _ = new_job("cy", ["roof", "wash"], incident: "LATER").submit(["wash"])
    _ = ann.submit(["sweep", "sweep"])
    _ = bo.submit(["glass"])

    reply = new_account("sue", "supervisor").client.get("/incidents/1")
    expect (reply.text_at("shelter"), reply.text_at("incident")) == ("S-1", "STORM")
    expect (reply.json_at("claimed"), reply.json_at("payable")) == ("230.00", "180.00")
    expect reply.text_at("reductions.0.reason") == "duplicate"
    expect reply.text_at("reductions.1.explanation")
      == "'The sweep job' is included in 'The glass job'."
    expect reply.json_at("undone") == `["paint","wash"]`
    expect reply.json_at("paid") == `[{"crew_id":2,"amount":25.00},{"crew_id":3,"amount":155.00}]`
    expect ann.crew.client.get("/incidents/1").status() == 403
  })
}

test "a statement shows when the parts of a task cost more than was ordered" {
  with_tangled_book(() => {
    job = new_job("ann", ["refit"])
    expect (shown("ordered"), shown("payable")) == ("400.00", "0.00")

    expect job.due_for(["glass", "roof"]) == "480.00"
    expect (shown("ordered"), shown("payable")) == ("400.00", "480.00")
    expect shown("undone") == `["refit"]`

    expect job.due_for(["refit"]) == "-80.00"
    expect (shown("ordered"), shown("payable")) == ("400.00", "400.00")
  })
}

test "an incident's current orders are priced together" {
  with_tangled_book(() => {
    _ = (new_job("ann", ["seat", "bin", "glass"]), new_job("bo", ["bin", "sweep"]))
    _ = new_job("di", ["roof"], incident: "LATER")
    expect (shown("ordered"), shown("payable")) == ("300.00", "0.00")

    cy = new_job("cy", ["bolts"])
    expect (shown("ordered"), shown("payable")) == ("380.00", "0.00")
    expect owner().delete("/work-orders/{cy.order_id}").status() == 204
    expect (shown("ordered"), shown("payable")) == ("300.00", "0.00")
  })
}

test "incidents are found by their shelter or their reference" {
  with_book(() => {
    ann = new_account("ann")
    for (shelter, incident) in [("S-1", "STORM"), ("S-2", "STORM"), ("S-1", "CRASH")] {
      _ = order(ann, ["glass"], shelter, incident)
    }

    queries = ["", "shelter=s-1", "incident=crash", "shelter=S-2&incident=CRASH"]
    expect queries.map(query => owner().get("/incidents?{query}").int_at("items.size"))
      == [3, 2, 1, 0]
  })
}

type TaskNumber = Int where 0 <= it < 10
type TaskNumbers = List<TaskNumber> where 1 <= it.size <= 4
data Part { is_by_ann: Bool, tasks: TaskNumbers }
type Parts = List<Part> where 1 <= it.size <= 6

test "work that's split between claims and crews is paid what one claim for it is" (parts: Parts) {
  set_time_limit(5m)
  with_book(() => {
    codes = sample.draft().tasks.map(task => task.code)
    (ann, bo) = (new_job("ann", codes), new_job("bo", codes))
    for part in parts {
      job = if part.is_by_ann { ann } else { bo }
      expect job.submit(part.tasks.map(number => codes[number])).status() == 201
    }

    whole = Set.of(parts.flat_map(part => part.tasks).sorted()).map(number => codes[number])
    at_once = new_job("cy", codes, incident: "LATER").due_for(whole)
    report = json.decode<Report>(owner().get("/incidents/1").body)
    expect report.paid.sum(balance => balance.amount).text() == at_once
    expect report.statement.value.payable.text() == at_once
  })
}

// ## Slips

// Each of the slip's amounts and reductions, in the order that they add up in.
fn slip_lines(job: Job) -> List<Text> {
  slip = json.decode<Slip>(job.slip().body)
  ["claimed {slip.claimed}, rejected {slip.rejected}"]
    + slip.reductions.map(cut => "{cut.amount} for {cut.tasks.join(" ")}, {cut.reason} by {cut.by}")
    + ["adjustment {slip.adjustment}, paid {slip.paid}"]
}

test "a crew, a supervisor and the owner read the same slip, at the incident's prices" {
  with_tangled_book(() => {
    (ann, sue) = (new_job("ann", ["sweep", "glass"]), new_account("sue", "supervisor"))
    expect [ann.due_for(["sweep"]), ann.due_for(["glass"])] == ["25.00", "155.00"]

    expected = `{"incident_id":1,"crew_id":2,"claimed":205.00,"rejected":0.00,"reductions":[`
      + `{"tasks":["sweep"],"amount":25.00,"reason":"included","by":"glass",`
      + `"explanation":"'The sweep job' is included in 'The glass job'."}],`
      + `"adjustment":0.00,"paid":180.00}`
    for client in [ann.crew.client, sue.client, owner()] {
      reply = client.get("/incidents/1/slips/{ann.crew.id}")
      expect (reply.status(), reply.body) == (200, expected)
    }

    var dearer = sample.tangled_draft()
    dearer.tasks[0] = sample.task("glass", 200, includes: ["sweep"])
    expect scene.publish_book(dearer).status() == 201
    expect ann.slip().body == expected
  })
}

test "itemizing excluded work pays nothing more, on the statement or the slip" {
  with_tangled_book(() => {
    ann = new_job("ann", ["sweep", "glass", "board"])
    expect (shown("ordered"), shown("payable")) == ("30.00", "0.00")
    expect ann.due_for(["sweep", "glass", "board"]) == "30.00"
    expect slip_lines(ann) == [
      "claimed 235.00, rejected 0.00",
      "180.00 for glass, excluded by board",
      "25.00 for sweep, included by glass",
      "adjustment 0.00, paid 30.00",
    ]

    statement = owner().get("/incidents/1")
    expect (statement.json_at("claimed"), statement.json_at("payable")) == ("235.00", "30.00")
    expect statement.json_at("reductions") == ann.slip().json_at("reductions")
  })
}

test "a slip counts repeats, and covers all of its crew's orders" {
  with_tangled_book(() => {
    ann = new_job("ann", ["seat", "bin"])
    _ = ann.submit(["seat", "bin", "bin"])
    expect slip_lines(ann) == [
      "claimed 300.00, rejected 0.00",
      "100.00 for bin, duplicate by bin",
      "80.00 for seat bin, combined by pair",
      "adjustment 0.00, paid 120.00",
    ]

    _ = Job { ..ann, order_id: order(ann.crew, ["bolts"]).int_at("id") }.submit(["bolts"])
    expect slip_lines(ann) == [
      "claimed 310.00, rejected 0.00",
      "100.00 for bin, duplicate by bin",
      "10.00 for seat bin bolts, combined by set",
      "adjustment 0.00, paid 200.00",
    ]
  })
}

test "a slip loses a reduction when its cause is rejected" {
  with_tangled_book(() => {
    ann = new_job("ann", ["glass", "board"])
    _ = ann.submit(["glass"])
    board = ann.claim_id_for(["board"])
    expect slip_lines(ann) == [
      "claimed 210.00, rejected 0.00",
      "180.00 for glass, excluded by board",
      "adjustment 0.00, paid 30.00",
    ]

    sue = new_account("sue", "supervisor")
    expect sue.client.post("/rejections", scene.rejection_body(board)).status() == 201
    expect slip_lines(ann) == ["claimed 180.00, rejected 30.00", "adjustment 0.00, paid 180.00"]
  })
}

test "a crew that hasn't claimed has an empty slip, until its order is canceled" {
  is_shared = each(false, true)
  with_tangled_book(() => {
    ann = new_job("ann", ["glass"])
    if is_shared { _ = new_job("bo", ["glass"]).submit(["glass", "sweep"]) }
    expect slip_lines(ann) == ["claimed 0.00, rejected 0.00", "adjustment 0.00, paid 0.00"]

    expect owner().delete("/work-orders/{ann.order_id}").status() == 204
    expect ann.slip().status() == 404
  })
}

test "a crew that has claimed keeps its slip after its order is canceled" {
  with_tangled_book(() => {
    ann = new_job("ann", ["glass"])
    _ = scene.reject(ann.claim_id_for(["glass"]))
    expect owner().delete("/work-orders/{ann.order_id}").status() == 204
    expect slip_lines(ann) == ["claimed 0.00, rejected 180.00", "adjustment 0.00, paid 0.00"]
  })
}

test "another crew's slip gets the same 404 as one that doesn't exist" {
  with_tangled_book(() => {
    (ann, bo) = (new_job("ann", ["seat"]), new_job("bo", ["seat"], incident: "LATER"))
    (cy, sue) = (new_job("cy", ["bin"]), new_account("sue", "supervisor"))
    _ = (ann.submit(["seat"]), bo.submit(["seat"]))

    missing = owner().get("/incidents/99/slips/{ann.crew.id}")
    expect missing.status() == 404
    for (client, incident_id, crew_id) in [
      (bo.crew.client, 1, bo.crew.id),
      (sue.client, 1, bo.crew.id),
      (bo.crew.client, 1, ann.crew.id),
      (cy.crew.client, 1, ann.crew.id),
      (ann.crew.client, 1, cy.crew.id),
      (ann.crew.client, 99, ann.crew.id),
      (sue.client, 1, 99),
      (sue.client, 1, sue.id),
    ] {
      reply = client.get("/incidents/{incident_id}/slips/{crew_id}")
      expect (reply.status(), reply.body) == (404, missing.body)
    }

    expect anonymous().get("/incidents/1/slips/{ann.crew.id}").status() == 401
    expect ann.crew.client.get("/incidents/1").status() == 403
  })
}

test "what another crew's work takes off is an adjustment, until that work is rejected" {
  with_tangled_book(() => {
    (ann, bo) = (new_job("ann", ["sweep"]), new_job("bo", ["glass"]))
    expect [ann.due_for(["sweep"]), bo.due_for(["glass", "sweep"])] == ["25.00", "155.00"]
    expect slip_lines(ann) == ["claimed 25.00, rejected 0.00", "adjustment 0.00, paid 25.00"]
    expect slip_lines(bo) == [
      "claimed 205.00, rejected 0.00",
      "25.00 for sweep, included by glass",
      "adjustment -25.00, paid 155.00",
    ]

    _ = scene.reject(1)
    expect slip_lines(bo).last() == "adjustment 0.00, paid 180.00"
  })
}

test "a slip keeps a reduction that another crew's work replaced, and is adjusted up" {
  with_tangled_book(() => {
    (ann, bo) = (new_job("ann", ["seat", "bin"]), new_job("bo", ["bolts"]))
    _ = (ann.submit(["seat", "bin"]), bo.submit(["bolts"]))
    expect slip_lines(ann) == [
      "claimed 200.00, rejected 0.00",
      "80.00 for seat bin, combined by pair",
      "adjustment 80.00, paid 200.00",
    ]
  })
}

test "a lone crew's slip has its statement's reductions, in the same order" {
  with_book(() => {
    codes: List<Code> = ["wash", "sweep", "patch", "graffiti", "seals", "glass"]
    ann = new_job("ann", codes)
    _ = (ann.submit(codes), ann.submit(["wash", "sweep"]))
    expect ann.slip().int_at("reductions.size") == 6
    expect ann.slip().json_at("reductions") == shown("reductions")
  })
}

// If it mixed rows from before a write and after it, a lone crew would be shown an adjustment.
test "a slip that's read while claims and rejections are saved is of one moment" {
  set_time_limit(5m)
  with_tangled_book(() => {
    ann = new_job("ann", ["glass", "board", "seat", "bin"])
    codes: List<Code> = ["glass", "board", "seat", "bin"]
    (statuses, adjustments) = tasks.all(
      () => tasks.map(codes, code => scene.reject(ann.claim_id_for([code])).status()),
      () => tasks.map(codes, _ => List.filled_by(8, _ => ann.slip().json_at("adjustment"))),
    )
    expect statuses == [201, 201, 201, 201]
    expect adjustments.all(read => read == List.filled(8, "0.00"))
  })
}
