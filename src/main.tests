// These find each route by themselves, including any that's added later.
import keys
import server/access_test { Customer }
import server/request_search
import server/scenarios
import ./scene { new_account, new_job, owner, with_server }

with scenarios
with Keys, keys.KeyChecks = scene.test_keys()

fn set_up_crew(name: Str) -> Customer {
  _ = scene.publish_book()
  job = new_job(name, ["glass", "wash"], incident: name)
  _ = scene.order(job.crew, ["graffiti"], incident: name)
  for task in ["sweep", "wash"] { _ = job.submit([task]) }
  for list in ["/work-orders", "/claims", "/payments"] {
    _ = job.crew.client.get("{list}?after={job.crew.client.get("{list}?limit=1").text_at("next")}")
  }

  supervisor = new_account("supervisor", "supervisor").client
  Customer {
    people: [job.crew.client],
    staff: [owner(), supervisor],
    staff_only: ["/accounts/*", "/incidents/*", "POST /price-books", "POST DELETE /work-orders/*"],
    refused: [(supervisor, "POST DELETE /*")],
  }
}

test "each route keeps crews apart, and supervisors only read" {
  set_time_limit(5m)
  access_test.run(with_server, set_up_crew, [:shared("GET /price-books/*")])
}

test "no sequence of requests gets a 500" (seed: request_search.Seed) {
  set_time_limit(5m)
  request_search.run(with_server, seed, set_up_crew, requests: 250)
}
