import keys
import server/scenarios
import ./sample
import ./scene { new_account, new_job, order, owner, with_book, with_tangled_book }

with scenarios
with Keys, keys.KeyChecks = scene.test_keys()

test "a supervisor sees what's payable, why it was reduced and what's undone" {
  with_book(() => {
    (ann, bo) = (new_job("ann", ["sweep", "wash"]), new_job("bo", ["glass", "paint"]))
    _ = new_job("cy", ["roof", "wash"], incident: "LATER").submit(["wash"])
    _ = ann.submit(["sweep", "sweep"])
    _ = bo.submit(["glass"])

    reply = new_account("sue", "supervisor").client.get("/incidents/1")
    expect (reply.text_at("shelter"), reply.text_at("incident")) == ("S-1", "STORM")
    expect (reply.json_at("claimed"), reply.json_at("payable")) == ("230.00", "180.00")
    expect reply.text_at("reductions.0.reason") == "duplicate"
    expect reply.text_at("reductions.1.explanation")
      == "'The sweep job' is included in 'The glass job'."
    expect reply.json_at("undone") == `["paint","wash"]`
    expect reply.json_at("paid") == `[{"crew_id":3,"amount":155.00},{"crew_id":2,"amount":25.00}]`
    expect ann.crew.client.get("/incidents/1").status() == 403
  })
}

fn ordered_and_payable() -> (Text, Text) {
  reply = owner().get("/incidents/1")
  (reply.json_at("ordered"), reply.json_at("payable"))
}

test "a statement shows when the parts of a task cost more than was ordered" {
  with_tangled_book(() => {
    job = new_job("ann", ["refit"])
    expect ordered_and_payable() == ("400.00", "0.00")

    expect job.due_for(["glass", "roof"]) == "480.00"
    expect ordered_and_payable() == ("400.00", "480.00")
    expect owner().get("/incidents/1").json_at("undone") == `["refit"]`

    expect job.due_for(["refit"]) == "-80.00"
    expect ordered_and_payable() == ("400.00", "400.00")
  })
}

test "an incident's current orders are priced together" {
  with_tangled_book(() => {
    _ = (new_job("ann", ["seat", "bin", "glass"]), new_job("bo", ["bin", "sweep"]))
    _ = new_job("di", ["roof"], incident: "LATER")
    expect ordered_and_payable() == ("300.00", "0.00")

    cy = new_job("cy", ["bolts"])
    expect ordered_and_payable() == ("380.00", "0.00")
    expect owner().delete("/work-orders/{cy.order_id}").status() == 204
    expect ordered_and_payable() == ("300.00", "0.00")
  })
}

test "incidents are found by their shelter or their reference" {
  with_book(() => {
    ann = new_account("ann")
    for (shelter, incident) in [("S-1", "STORM"), ("S-2", "STORM"), ("S-1", "CRASH")] {
      _ = order(ann, ["glass"], shelter, incident)
    }

    queries = ["", "shelter=s-1", "incident=crash", "shelter=S-2&incident=CRASH"]
    expect queries.map(query => owner().get("/incidents?{query}").int_at("items.size"))
      == [3, 2, 1, 0]
  })
}

type TaskNumber = Int where 0 <= it < 10
type TaskNumbers = List<TaskNumber> where 1 <= it.size <= 4
data Part { is_by_ann: Bool, tasks: TaskNumbers }
type Parts = List<Part> where 1 <= it.size <= 6

test "work that's split between claims and crews is paid what one claim for it is" (parts: Parts) {
  set_time_limit(5m)
  with_book(() => {
    codes = sample.draft().tasks.map(task => task.code)
    (ann, bo) = (new_job("ann", codes), new_job("bo", codes))
    for part in parts {
      job = if part.is_by_ann { ann } else { bo }
      expect job.submit(part.tasks.map(number => codes[number])).status() == 201
    }

    whole = Set.of(parts.flat_map(part => part.tasks).sorted()).map(number => codes[number])
    at_once = new_job("cy", codes, incident: "LATER").due_for(whole)
    report = json.decode<Report>(owner().get("/incidents/1").body)
    expect report.paid.sum(balance => balance.amount).text() == at_once
    expect report.statement.value.payable.text() == at_once
  })
}
