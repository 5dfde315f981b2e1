// Tests of the whole server. Each sets up a scene by hand, and then tries the routes that it finds.
// A new route may need rows or a line in set_up_crew, and one that writes needs one in valid_write.
import json
import keys
import tasks
import server/access_test { Customer }
import server/request_search
import server/scenarios { served_routes, wait }
import server/two_worlds
import ./sample
import ./scene { new_account, new_job, owner, with_book, with_server }

with scenarios
with Keys, keys.KeyChecks = scene.test_keys()

fn set_up_crew(name: Str) -> Customer {
  _ = scene.publish_book()
  job = new_job(name, ["glass", "wash"], incident: name)
  _ = scene.order(job.crew, ["graffiti"], incident: name)
  for task in ["sweep", "wash"] { _ = job.submit([task]) }

  supervisor = new_account("supervisor", "supervisor").client
  for task in ["seals", "sweep"] {
    claim_id = job.claim_id_for(["seals", "sweep"])
    _ = supervisor.post("/rejections", scene.rejection_body(claim_id, [task]))
  }

  for list in ["/work-orders", "/claims", "/rejections", "/payments"] {
    _ = job.crew.client.get("{list}?after={job.crew.client.get("{list}?limit=1").text_at("next")}")
  }

  incident_id = job.crew.client.get("/work-orders/{job.order_id}").int_at("incident_id")
  _ = job.crew.client.get("/incidents/{incident_id}/slips/{job.crew.id}")

  Customer {
    people: [job.crew.client],
    staff: [owner(), supervisor],
    staff_only: [
      "/accounts/*",
      "/incidents",
      "/incidents/:id",
      "POST /price-books",
      "POST /rejections",
      "POST DELETE /work-orders/*",
    ],
    refused: [(supervisor, "POST DELETE /* except /rejections")],
  }
}

test "each route keeps crews apart, and supervisors only read and reject" {
  set_time_limit(5m)
  access_test.run(with_server, set_up_crew, [:shared("GET /price-books/*")])
}

// Ids come from counters, so a crew can tell that others have claimed something, but not what.
test "a crew can't tell what another has claimed, except by what it's due on an incident they share" {
  set_time_limit(5m)
  is_shared = each(false, true)
  telling: List<Str> = if is_shared { ["POST /claims"] } else { [] }
  two_worlds.run(with_book, worlds => {
    ann = new_job("ann", ["glass"])
    bo = new_job("bo", ["glass"], incident: if is_shared { "STORM" } else { "LATER" })
    _ = bo.submit(["seals"])
    _ = worlds.secretly_either(
      owner: ann.crew.client,
      outsiders: [bo.crew.client],
      () => ann.submit(["sweep"]),
      () => ann.submit(["glass"]),
    )

    expect bo.submit(["wash"]).status() == 422
    expect scene.Job { ..ann, crew: bo.crew }.submit(["glass"]).status() == 404
    if not is_shared { expect bo.due_for(["glass"]) == "140.00" }
  }, except: telling)
}

test "a crew can't tell what was ordered from another, even on an incident they share" {
  set_time_limit(5m)
  two_worlds.run(with_book, worlds => {
    (ann, bo) = (new_account("ann"), new_job("bo", ["wash"]))
    _ = worlds.secretly_either(
      owner: ann.client,
      outsiders: [bo.crew.client],
      () => scene.order(ann, ["glass"]),
      () => scene.order(ann, ["graffiti"]),
    )

    expect bo.submit(["glass"]).status() == 422
    expect bo.due_for(["wash"]) == "30.00"
  })
}

test "a crew can't tell that another's work was rejected, if that pays it nothing" {
  set_time_limit(5m)
  task: Text = each("wash", "roof")
  two_worlds.run(with_book, worlds => {
    (ann, bo) = (new_job("ann", ["wash", "roof"]), new_job("bo", ["wash"]))
    _ = bo.submit(["wash"])
    claim_id = ann.claim_id_for(["wash", "roof"])
    _ = worlds.secretly(
      owner: ann.crew.client,
      outsiders: [bo.crew.client],
      () => scene.reject(claim_id, [task]),
    )

    expect bo.due_for(["wash"]) == "0.00"
    expect bo.slip().status() == 200
  })
}

// Bo is paid 30.00 either way. The statement has two reductions for wash, or none.
test "a slip doesn't show what another crew claimed, if that leaves its own pay the same" {
  set_time_limit(5m)
  two_worlds.run(with_book, worlds => {
    (ann, bo) = (new_job("ann", ["wash", "graffiti", "roof"]), new_job("bo", ["wash"]))
    _ = bo.submit(["wash"])
    _ = worlds.secretly_either(
      owner: ann.crew.client,
      outsiders: [bo.crew.client],
      () => ann.submit(["wash", "graffiti"]),
      () => ann.submit(["roof"]),
    )

    expect bo.slip().json_at("paid") == "30.00"
  })
}

// No row has the value 999. So a list that has items for it has ignored the parameter.
test "every list applies each parameter or refuses it, and refuses an empty one" {
  set_time_limit(5m)
  with_server(() => {
    _ = set_up_crew("ann")
    paths = served_routes()
      .filter_map(((method, path)) => if method == "GET" and not path.contains(":") {
        path
      } else {
        none
      })

    lists = paths.filter(path => owner().get(path).body.starts_with(`{"items":[{`))
    expect lists.size >= 6

    filters: List<Text> = ["incident_id", "crew_id", "shelter", "incident"]
    for list in lists {
      fields = json.parse(owner().get(list).json_at("items.0"))
        .root()
        .entries()
        .map(field => "{field.name}")
      for name in Set.of(filters + fields + ["Crew_id", "crew_id[]", "page", "limits"]) {
        reply = owner().get("{list}?limit=5&{name.percent_encode()}=999")
        if reply.status() == 200 {
          expect reply.json_at("items") == "[]"
        } else {
          expect (reply.status(), reply.text_at("field")) == (400, name)
        }

        for empty in ["=", ""] {
          refusal = owner().get("{list}?{name.percent_encode()}{empty}")
          expect refusal.status() == 400 and refusal.text_at("field") == name
        }
      }
    }
  })
}

// A route that's added later has to be given a valid request here.
fn valid_write(route: Str, job: scene.Job, partner: scene.Account) -> (scene.Account, Text, Text) {
  match route {
    "/accounts" => (partner, route, `{"name":"bo","role":"owner"}`)
    "/accounts/:id/token" => (partner, "/accounts/{job.crew.id}/token", `{}`)
    "/price-books" => (partner, route, json.encode(sample.draft()))
    "/work-orders" => (partner, route, scene.order_body(job.crew, ["wash"]))
    "/work-orders/:id" => (partner, "/work-orders/{job.order_id}", `{}`)
    "/claims" => (job.crew, route, job.claim_body(["glass"]))
    "/rejections" =>
      (new_account("sue", "supervisor"), route, scene.rejection_body(job.claim_id_for(["glass"])))
    else => panic("there's no request to try on {route}")
  }
}

test "no route saves a write whose token was ended while it was on its way" {
  set_time_limit(5m)
  is_ended = each(false, true)
  with_book(() => {
    for (method, route) in served_routes().filter(served => served.0 != "GET") {
      (caller, path, body) =
        valid_write(route, new_job("ann", ["glass"]), new_account("partner", "owner"))
      (reply, _) = tasks.all(
        () => caller.client.with_slow_body(1s).call(method, path, body),
        () => {
          wait(300ms)
          if is_ended {
            expect owner().post("/accounts/{caller.id}/token", "").status() == 201
          }
        },
      )

      expect if is_ended { reply.status() == 401 } else { reply.status() is 201 | 204 }
    }
  })
}

test "no sequence of requests gets a 500" (seed: request_search.Seed) {
  set_time_limit(10m)
  request_search.run(with_server, seed, set_up_crew, requests: 250)
}
