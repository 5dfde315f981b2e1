import keys
import server/scenarios { Reply }
import server/test_db
import ./price_book { Draft }
import ./sample { task }
import ./scene {
  amounts_at, new_account, new_job, owner, paid, reject, rejection_body, shown, with_server,
  with_tangled_book,
}

with scenarios
with Keys, keys.KeyChecks = scene.test_keys()

fn refusal(reply: Reply) -> (Int, Text) { (reply.status(), reply.text_at("code")) }

fn rows_saved() -> (Int, Int) {
  (test_db.rows("select id from rejection").size, test_db.rows("select id from payment").size)
}

test "rejected work is paid back and undone, and can be claimed again" {
  with_tangled_book(() => {
    (ann, sue) = (new_job("ann", ["glass"]), new_account("sue", "supervisor"))
    reply = sue.client.post("/rejections", rejection_body(ann.claim_id_for(["glass"])))
    expect (reply.status(), reply.body)
      == (201, `{"id":1,"payable":0.00,"payments":[{"crew_id":2,"amount":-180.00}]}`)
    expect ["claimed", "rejected", "undone", "paid"].map(field => shown(field))
      == ["0.00", "180.00", `["glass","sweep"]`, "[]"]

    claims = ann.crew.client.get("/claims")
    expect ["tasks", "due", "rejected"].map(field => claims.json_at("items.0.{field}"))
      == [`["glass"]`, "180.00", `["glass"]`]
    expect ann.crew.client.get("/rejections")
      .json_at("items.0")
      .starts_with(
        `{"id":1,"incident_id":1,"claim_id":1,"crew_id":2,"tasks":["glass"],"reason":"Wrong shelter",`
          + `"rejected_by":3,"rejected_at":"2027-03-01T`
      )
    expect ann.due_for(["glass"]) == "180.00"
  })
}

test "the crew that really did the work is paid once the wrong claim is rejected" {
  with_tangled_book(() => {
    (ann, bo) = (new_job("ann", ["glass"]), new_job("bo", ["glass"]))
    expect [bo.due_for(["glass"]), ann.due_for(["glass"])] == ["180.00", "0.00"]

    reply = reject(1)
    expect amounts_at(reply, "payments") == [(bo.crew.id, -180), (ann.crew.id, 180)]
    expect (reply.json_at("payable"), shown("reductions")) == ("180.00", "[]")
    expect paid() == [(ann.crew.id, 180)]

    expect ann.crew.client.get("/rejections").json_at("items") == "[]"
    expect ann.crew.client.get("/payments").json_at("items")
      == `[{"id":3,"incident_id":1,"claim_id":1,"rejection_id":1,"crew_id":2,"amount":180.00}]`
    expect bo.crew.client.get("/payments").json_at("items.0.rejection_id") == "null"
  })
}

test "part of a claim can be rejected, and then the rest, but nothing twice" {
  with_tangled_book(() => {
    (ann, bo) = (new_job("ann", ["seat", "bin"]), new_job("bo", ["bolts"]))
    expect [ann.due_for(["seat", "bin", "bin"]), bo.due_for(["bolts"])] == ["120.00", "0.00"]
    expect paid() == [(ann.crew.id, 200)]

    expect amounts_at(reject(1, ["bin"]), "payments") == [(ann.crew.id, -100), (bo.crew.id, 10)]
    expect ["payable", "claimed", "rejected"].map(field => shown(field))
      == ["110.00", "110.00", "200.00"]

    before = rows_saved()
    expect refusal(reject(1, ["seat", "bin"])) == (409, "already_rejected")
    expect refusal(reject(1, ["seat", "bolts"])) == (422, "not_claimed")
    expect reject(1, ["bin", "bolts"]).text_at("field") == "tasks[1]"
    expect rows_saved() == before

    expect amounts_at(reject(1), "payments") == [(ann.crew.id, -100)]
    expect owner().get("/rejections").json_at("items.1.tasks") == `["seat"]`
    expect owner().get("/claims").json_at("items.0.rejected") == `["bin","seat"]`
    expect refusal(reject(1)) == (409, "already_rejected")
  })
}

test "a rejection can raise the total, and a crew can't reject even its own claim" {
  with_tangled_book(() => {
    (ann, bo) = (new_job("ann", ["glass"]), new_job("bo", ["board"]))
    expect [ann.due_for(["glass"]), bo.due_for(["board"])] == ["180.00", "30.00"]
    expect bo.crew.client.post("/rejections", rejection_body(each(2, 99))).status() == 403

    reply = reject(2)
    expect amounts_at(reply, "payments") == [(bo.crew.id, -30), (ann.crew.id, 180)]
    expect reply.json_at("payable") == "180.00"
  })
}

test "the order of tasks follows from the standing claims, for later claims too" {
  with_tangled_book(() => {
    (ann, bo) = (new_job("ann", ["roof"]), new_job("bo", ["roof"]))
    (cy, di) = (new_job("cy", ["glass"]), new_job("di", ["refit"]))
    expect [ann.due_for(["roof"]), bo.due_for(["roof"]), cy.due_for(["glass"])]
      == ["300.00", "0.00", "180.00"]

    expect amounts_at(reject(1), "payments") == [(ann.crew.id, -300), (bo.crew.id, 300)]
    expect paid() == [(bo.crew.id, 300), (cy.crew.id, 180)]
    expect di.due_for(["refit"]) == "0.00"
    expect paid() == [(bo.crew.id, 300), (cy.crew.id, 100)]
  })
}

test "excluded work is paid while a paid task includes it, and not once that's rejected" {
  with_tangled_book(() => {
    (ann, bo, cy) = (new_job("ann", ["glass"]), new_job("bo", ["board"]), new_job("cy", ["refit"]))
    expect [ann.due_for(["glass"]), bo.due_for(["board"]), cy.due_for(["refit"])]
      == ["180.00", "30.00", "220.00"]
    expect scene.payments()[3..] == [(ann.crew.id, 180), (cy.crew.id, 220)]
    expect (shown("payable"), owner().get("/incidents/1").int_at("reductions.size"))
      == ("430.00", 1)
    expect ["amount", "tasks", "reason", "by"].map(field => shown("reductions.0.{field}"))
      == ["180.00", `["glass"]`, `"included"`, `"refit"`]

    reply = reject(3)
    expect reply.json_at("payable") == "30.00"
    expect amounts_at(reply, "payments") == [(ann.crew.id, -180), (cy.crew.id, -220)]
  })
}

test "work that's claimed again is paid nothing while another crew's claim for it stands" {
  with_tangled_book(() => {
    (ann, bo) = (new_job("ann", ["glass"]), new_job("bo", ["glass"]))
    (first, second) = (ann.claim_id_for(["glass"]), bo.claim_id_for(["glass"]))
    expect amounts_at(reject(first), "payments") == [(ann.crew.id, -180), (bo.crew.id, 180)]
    expect ann.due_for(["glass"]) == "0.00"
    expect amounts_at(reject(second), "payments") == [(bo.crew.id, -180), (ann.crew.id, 180)]
  })
}

test "a task whose first claim is rejected takes its next claim's place in a combination" {
  with_tangled_book(() => {
    (ann, bo, cy) = (new_job("ann", ["seat"]), new_job("bo", ["bin"]), new_job("cy", ["seat"]))
    expect [ann.due_for(["seat"]), bo.due_for(["bin"]), cy.due_for(["seat"])]
      == ["100.00", "20.00", "0.00"]

    reply = reject(1)
    expect reply.json_at("payable") == "120.00"
    expect amounts_at(reply, "payments")
      == [(ann.crew.id, -100), (bo.crew.id, 80), (cy.crew.id, 20)]
  })
}

test "a task that a rejection moves to the end of a combination may earn nothing" {
  with_tangled_book(() => {
    (ann, bo) = (new_job("ann", ["bolts"]), new_job("bo", ["seat"]))
    (cy, di) = (new_job("cy", ["bin"]), new_job("di", ["bolts"]))
    expect [
      ann.due_for(["bolts"]),
      bo.due_for(["seat"]),
      cy.due_for(["bin"]),
      di.due_for(["bolts"]),
    ] == ["10.00", "100.00", "90.00", "0.00"]
    expect amounts_at(reject(1), "payments") == [(ann.crew.id, -10), (cy.crew.id, 10)]
    expect paid() == [(bo.crew.id, 100), (cy.crew.id, 100)]
  })
}

test "a crew that holds nothing isn't listed, and rejecting its unpaid work pays nobody" {
  with_tangled_book(() => {
    (ann, bo) = (new_job("ann", ["sweep"]), new_job("bo", ["sweep", "board"]))
    cy = new_job("cy", ["glass"])
    expect [
      ann.due_for(["sweep"]),
      bo.due_for(["sweep"]),
      cy.due_for(["glass"]),
      bo.due_for(["board"]),
    ] == ["25.00", "0.00", "155.00", "30.00"]
    expect paid() == [(bo.crew.id, 30)]

    expect amounts_at(reject(1), "payments") == []
    expect paid() == [(bo.crew.id, 30)]
  })
}

test "a task stands on other claims, and a retry saves nothing more" {
  with_tangled_book(() => {
    ann = new_job("ann", ["seat"])
    expect [ann.due_for(["seat"]), ann.due_for(["seat"])] == ["100.00", "0.00"]
    expect reject(1).body == `{"id":1,"payable":100.00,"payments":[]}`

    client = owner().with_header("idempotency-key", "k")
    first = client.post("/rejections", rejection_body(2))
    expect amounts_at(first, "payments") == [(ann.crew.id, -100)]

    again = client.post("/rejections", rejection_body(2))
    expect (again.status(), again.body) == (201, first.body)
    expect rows_saved() == (2, 2)
  })
}

test "whatever fails, a rejection that's retried is saved once, with its payment" {
  set_time_limit(5m)
  with_tangled_book(() => {
    body = rejection_body(new_job("ann", ["glass"]).claim_id_for(["glass"]))
    client = owner().with_header("idempotency-key", "k")
    _ = simulate(() => client.post("/rejections", body))
    expect amounts_at(client.post("/rejections", body), "payments") == [(2, -180)]
    expect rows_saved() == (1, 2)
  })
}

test "a rejection needs a claim, a reason of 1 to 500 characters, and 1 to 100 tasks if any" {
  with_tangled_book(() => {
    _ = new_job("ann", ["glass"]).submit(["glass"])
    expect reject(2).status() == 404
    expect refusal(reject(1, ["sweep"])) == (422, "not_claimed")
    expect reject(1, List.filled(101, "glass")).status() == 400
    for rest in ["", `,"reason":""`, `,"reason":"a\u0000"`, `,"reason":"a","tasks":[]`] {
      expect owner().post("/rejections", `{"claim_id":1` + rest + `}`).status() == 400
    }

    for (length, status) in [(501, 400), (500, 201)] {
      body = json.object().put("claim_id", 1).put("reason", "é".repeat(length))
      expect owner()
          .post("/rejections", body.put("tasks", List.filled(100, "glass")).finish())
          .status()
        == status
    }
  })
}

test "null tasks reject the whole claim, and rejected codes are sorted by their bytes" {
  with_server(() => {
    _ = scene.publish_book(Draft { tasks: [task("a", 0.01), task("Z", 0.02), task("free", 0)] })
    expect new_job("ann", ["a", "free", "Z"]).due_for(["a", "free", "Z", "a"]) == "0.03"

    reply = owner().post("/rejections", `{"claim_id":1,"reason":"Wrong shelter","tasks":null}`)
    expect amounts_at(reply, "payments") == [(2, -0.03)]

    (claims, by_bytes) = (owner().get("/claims"), `["Z","a","free"]`)
    expect owner().get("/rejections").json_at("items.0.tasks") == by_bytes
    expect claims.json_at("items.0.rejected") == by_bytes
    expect shown("undone") == by_bytes
    expect claims.json_at("items.0.tasks") == `["a","free","Z","a"]`
    expect shown("rejected") == "0.04"
  })
}

test "rejections are paged and filtered like claims, with their tasks sorted and each once" {
  with_tangled_book(() => {
    (ann, bo) = (new_job("ann", ["seat", "bin"]), new_job("bo", ["roof"], incident: "LATER"))
    _ = reject(ann.claim_id_for(["seat", "bin", "seat"]), ["seat", "seat", "bin"])
    _ = reject(bo.claim_id_for(["roof"]))
    _ = reject(ann.claim_id_for(["seat", "bin", "seat"]))

    sue = new_account("sue", "supervisor").client
    for (client, query, ids) in [
      (sue, "", "1 2 3"),
      (sue, "incident_id=2", "2"),
      (sue, "crew_id={ann.crew.id}", "1 3"),
      (sue, "after={sue.get("/rejections?limit=1").text_at("next")}&limit=1", "2"),
      (bo.crew.client, "", "2"),
      (bo.crew.client, "incident_id=1", ""),
      (bo.crew.client, "crew_id={ann.crew.id}", ""),
    ] {
      items = json.decode<List<ListedRejection>>(client.get("/rejections?{query}").json_at("items"))
      expect items.map(item => "{item.id}").join(" ") == ids
      expect items.all(item => item.incident_id == 2 or item.tasks == ["bin", "seat"])
    }
  })
}
