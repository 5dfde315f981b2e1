// main.tests also tries every list, with each of its fields as a filter.
import keys
import server/scenarios { anonymous }
import ./scene { new_job, owner, with_book, with_tangled_book }

with scenarios
with Keys, keys.KeyChecks = scene.test_keys()

test "a mistyped or empty filter is refused, once the caller is known" {
  with_book(() => {
    _ = new_job("ann", ["glass"]).submit(["glass"])
    for (path, field) in [
      ("/payments?crew=2", "crew"),
      ("/payments?crew_id=", "crew_id"),
      ("/payments?incident=STORM-7", "incident"),
      ("/incidents?shelter=", "shelter"),
      ("/claims?work_order_id=1", "work_order_id"),
      ("/work-orders?shelter=S-1", "shelter"),
      ("/rejections?claim_id=1", "claim_id"),
      ("/accounts?role=crew", "role"),
    ] {
      reply = owner().get(path)
      expect reply.status() == 400
      expect reply.text_at("field") == field
      expect anonymous().get(path).status() == 401
    }
  })
}

test "a list refuses a value that it can't use, and takes null as plain text" {
  with_tangled_book(() => {
    _ = new_job("ann", ["glass"]).submit(["glass"])
    for (path, field) in [
      ("/payments?crew_id=2&crew_id=3", "crew_id"),
      ("/claims?crew_id=null", "crew_id"),
      ("/work-orders?limit=0", "limit"),
      ("/accounts?limit=101", "limit"),
    ] {
      reply = owner().get(path)
      expect reply.status() == 400
      expect reply.text_at("field") == field
    }

    expect owner().get("/payments?after=junk").status() == 400

    found = owner().get("/incidents?shelter=null")
    expect (found.status(), found.json_at("items")) == (200, "[]")
  })
}

test "a list that's filtered can be read a page at a time" {
  with_book(() => {
    (ann, bo) = (new_job("ann", ["glass"], "STORM-7"), new_job("bo", ["wash"]))
    _ = (ann.submit(["sweep"]), bo.submit(["wash"]), ann.submit(["glass"]))
    expect owner().get("/incidents?incident=STORM-7").int_at("items.size") == 1
    expect owner().get("/payments?after=&&crew%5Fid=2").int_at("items.size") == 2

    first = owner().get("/payments?crew_id=2&limit=1")
    second = owner().get("/payments?crew_id=2&limit=1&after={first.text_at("next")}")
    expect [first, second].map(page => scene.amounts_at(page, "items")) == [[(2, 25)], [(2, 155)]]
  })
}
