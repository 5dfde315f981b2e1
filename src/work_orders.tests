import keys
import tasks
import server/scenarios
import server/test_db
import ./price_book { Draft }
import ./sample
import ./scene {
  new_account, new_job, order, owner, publish_book, with_book, with_server, with_tangled_book,
}

with scenarios
with Keys, keys.KeyChecks = scene.test_keys()

fn order_field(id: Int, field: Str) -> Int { owner().get("/work-orders/{id}").int_at(field) }

test "orders are grouped by shelter and incident, whatever their case" {
  with_book(() => {
    ann = new_account("ann")
    places = [("S-1", "storm"), ("s-1", "Storm"), ("S-2", "storm"), ("S-1", "crash")]
    ids = places.map(((shelter, incident)) => order(ann, ["glass"], shelter, incident).int_at("id"))
    expect ids.map(id => order_field(id, "incident_id")) == [1, 1, 2, 3]
    expect owner().get("/work-orders?incident_id=1").int_at("items.size") == 2
  })
}

test "orders that arrive at once open one incident" {
  with_book(() => {
    ann = new_account("ann")
    ids = tasks.map_index(3, _ => order(ann, ["glass"]).int_at("id"))
    expect Set.of(ids.map(id => order_field(id, "incident_id"))).size == 1
  })
}

test "orders that arrive at once are all saved, when there are many incidents already" {
  with_book(() => {
    ann = new_account("ann")
    scene.add_past_incidents()
    expect tasks.map_index(3, _ => order(ann, ["glass"]).status()) == [201, 201, 201]
  })
}

test "an incident keeps the edition that it was opened with" {
  with_book(() => {
    ann = new_account("ann")
    _ = order(ann, ["glass"])
    _ = publish_book(Draft { tasks: [sample.task("bench", 70)] })
    expect order_field(order(ann, ["roof"]).int_at("id"), "price_book_id") == 1
    expect order(ann, ["bench"]).text_at("code") == "unknown_task"
    expect order_field(order(ann, ["bench"], incident: "later").int_at("id"), "price_book_id") == 2
  })
}

test "an order needs a price book, a crew, and tasks of the book" {
  with_server(() => {
    ann = new_account("ann")
    expect order(ann, ["glass"]).text_at("code") == "no_price_book"
    _ = publish_book()
    expect order(new_account("sue", "supervisor"), ["glass"]).text_at("code") == "unknown_crew"
    expect order(ann, ["glass", "clean"]).text_at("field") == "tasks[1]"
    expect order(ann, []).status() == 400
    expect test_db.rows("select id from incident").is_empty()
  })
}

test "supervisors see every order, and a crew only its own" {
  with_book(() => {
    (ann, bo, sue) = (new_account("ann"), new_account("bo"), new_account("sue", "supervisor"))
    id = order(ann, ["glass"]).int_at("id")
    expect [ann, bo, sue].map(who => who.client.get("/work-orders/{id}").status())
      == [200, 404, 200]
    expect [ann, bo, sue].map(
      who => who.client.get("/work-orders?crew_id={ann.id}").int_at("items.size")
    ) == [1, 0, 1]
    expect sue.client.get("/work-orders?crew_id={bo.id}").int_at("items.size") == 0
  })
}

test "an order can be canceled until something is claimed on it" {
  with_book(() => {
    (ann, bo) = (new_job("ann", ["glass"]), new_job("bo", ["wash"]))
    _ = ann.submit(["glass"])
    expect owner().delete("/work-orders/{ann.order_id}").text_at("code") == "already_claimed"
    expect owner().delete("/work-orders/{bo.order_id}").status() == 204
    expect bo.submit(["wash"]).status() == 404
    expect owner().get("/incidents/1").int_at("undone.size") == 0
  })
}

test "an incident whose orders were all canceled starts again at the current prices" {
  with_book(() => {
    job = new_job("ann", ["glass"])
    _ = publish_book(Draft { tasks: [sample.task("glass", 200)] })
    _ = owner().delete("/work-orders/{job.order_id}")
    expect new_job("bo", ["glass"]).due_for(["glass"]) == "200.00"
  })
}

test "an order can be canceled once nothing stands on it, and its incident stays" {
  with_tangled_book(() => {
    job = new_job("ann", ["seat"])
    path = "/work-orders/{job.order_id}"
    for claim_id in [job.claim_id_for(["seat"]), job.claim_id_for(["seat"])] {
      expect owner().delete(path).text_at("code") == "already_claimed"
      expect scene.reject(claim_id).status() == 201
    }

    expect owner().delete(path).status() == 204
    replies = [
      owner().get(path),
      job.crew.client.get(path),
      job.submit(["seat"]),
      owner().delete(path),
    ]
    expect replies.all(reply => reply.status() == 404)
    expect ["/work-orders", "/incidents"].map(list => owner().get(list).int_at("items.size"))
      == [0, 1]
    expect ["ordered", "undone", "rejected"].map(field => scene.shown(field))
      == ["0.00", "[]", "200.00"]
    expect ["/work-orders", "/claims", "/rejections", "/payments"].map(
      list => job.crew.client.get(list).int_at("items.size")
    ) == [0, 2, 2, 2]
    expect scene.reject(1).text_at("code") == "already_rejected"

    // It also outlasts a later order that's canceled with no claims.
    _ = publish_book(Draft { tasks: [sample.task("seat", 150)] })
    if each(false, true) {
      expect owner().delete("/work-orders/{new_job("cy", ["seat"]).order_id}").status() == 204
    }

    expect new_job("bo", ["seat"]).due_for(["seat"]) == "100.00"
  })
}

test "an order stays while part of a claim stands, whatever stands on other orders" {
  with_book(() => {
    (ann, bo) = (new_job("ann", ["glass", "wash"]), new_job("bo", ["glass"]))
    _ = (ann.submit(["glass", "wash"]), bo.submit(["glass"]))
    for (task, status) in [("glass", 409), ("wash", 204)] {
      _ = scene.reject(1, [task])
      expect owner().delete("/work-orders/{ann.order_id}").status() == status
    }
  })
}

test "of a claim and a cancellation that arrive at once, only one is saved" {
  with_book(() => {
    job = new_job("ann", ["glass"])
    if each(false, true) { _ = scene.reject(job.claim_id_for(["glass"])) }
    statuses = tasks.map_index(2, at => {
      reply = if at == 0 {
        job.submit(["glass"])
      } else {
        owner().delete("/work-orders/{job.order_id}")
      }

      reply.status()
    })

    expect statuses == [201, 409] or statuses == [404, 204]
  })
}

type Write = order | cancel | submit
type Before = ordered | claimed | canceled
type Writes = List<Write> where 2 <= it.size <= 6

test "racing writes get answers that they could have got one by one" (
  writes: Writes,
  before: Before,
) {
  set_time_limit(5m)
  with_book(() => {
    scene.add_past_incidents()
    job = new_job("ann", ["glass"])
    path = "/work-orders/{job.order_id}"
    (was_canceled, was_claimed) = (before == :canceled, before == :claimed)
    if was_canceled { _ = owner().delete(path) }
    if was_claimed { _ = job.submit(["sweep"]) }

    answers = tasks.map(writes, write => {
      reply = match write {
        :order => order(job.crew, ["wash"])
        :cancel => owner().delete(path)
        :submit => job.submit(["glass"])
      }

      (write, reply.status())
    })

    cancellations = answers.count(answer => answer == (:cancel, 204))
    expect cancellations <= if was_canceled or was_claimed { 0 } else { 1 }

    // A new order is always saved. The first claim or cancellation shuts out the other kind.
    is_gone = was_canceled or cancellations == 1
    for (write, status) in answers {
      match write {
        :order => expect status == 201
        :submit => expect status == if is_gone { 404 } else { 201 }
        :cancel if is_gone => expect status is 204 | 404
        :cancel => expect status == 409 and (was_claimed or writes.has(:submit))
      }
    }

    left = writes.count(write => write == :order) + if is_gone { 0 } else { 1 }
    expect owner().get("/work-orders").int_at("items.size") == left
    expect owner().get("/incidents?incident=STORM").int_at("items.size") == min(left, 1)
  })
}
