// What the tests of the routes share. They run the real server beside an empty database, on a
// simulated network and a clock that starts on 2027-03-01.
import json { Json }
import keys { FakeKeys }
import sql
import server/db { Schema }
import server/scenarios { Reply, TestClient, as_user }
import server/test_db
import ./database
import ./main as server_main
import ./price_book { Draft, Money }
import ./sample

const admin_token: Str = "the admin's token for tests"

// The test database accepts any client, so its password is empty.
pub fn test_keys() -> FakeKeys {
  FakeKeys.with_keys([("DATABASE_URL", "".bytes), ("ADMIN_TOKEN", admin_token.bytes)])
}

pub fn with_server(scene: fn()) {
  test_db.run(server_main.main, database.Migrations.steps, scene)
}

pub fn with_token(name: Str, token: Str) -> TestClient {
  as_user(name).with_header("authorization", "Bearer {token}")
}

pub fn owner() -> TestClient { with_token("owner", admin_token) }

pub data Account { id: Int, client: TestClient }

pub fn new_account(name: Str, role: Str = "crew") -> Account {
  body = json.object().put("name", name).put("role", role).finish()
  id = owner().post("/accounts", body).int_at("id")
  Account {
    id,
    client: with_token(name, owner().post("/accounts/{id}/token", "").text_at("token")),
  }
}

// Sends a statement straight to the database.
pub fn execute(statement: sql.Statement) {
  with db.Pool = db.new_pool(), db.Db = test_db.of_scene() {
    db.transaction(tx => tx.execute(statement))
  }
}

const between_names = ascii_set_where(c => c is not 'a'..='z' | '0'..='9' | '_')

// `rule` has to be the whole name of the rule or constraint that refuses the statement.
pub fn breaks_rule(rule: Str, statement: sql.Statement) -> Bool {
  execute(statement) catch e {
    return e.operator_message().split_in(between_names).has(rule)
  }

  false
}

pub fn publish_book(draft: Draft = sample.draft()) -> Reply {
  owner().post("/price-books", json.encode(draft))
}

// Starts a server that has the sample price book.
pub fn with_book(scene: fn()) {
  with_server(() => {
    expect publish_book().status() == 201
    scene()
  })
}

pub fn with_tangled_book(scene: fn()) {
  with_server(() => {
    expect publish_book(sample.tangled_draft()).status() == 201
    scene()
  })
}

// With these, Postgres finds an incident by the index that it would in a database that's in use.
// That decides which races it notices.
pub fn add_past_incidents() {
  execute("""
    insert into incident (shelter, reference, price_book_id)
    select 'S-1', 'PAST-' || n, 1 from generate_series(1, 1000) as n
    """)
  execute("analyze incident")
}

pub fn order_body(
  crew: Account,
  tasks: [Text],
  shelter: Str = "S-1",
  incident: Str = "STORM",
) -> Text {
  place = json.object().put("shelter", shelter).put("incident", incident)
  place.put("crew_id", crew.id).put("tasks", tasks).finish()
}

pub fn order(crew: Account, tasks: [Text], shelter: Str = "S-1", incident: Str = "STORM") -> Reply {
  owner().post("/work-orders", order_body(crew, tasks, shelter, incident))
}

// A crew and one of its work orders.
pub data Job { crew: Account, order_id: Int }

pub fn new_job(name: Str, tasks: [Text], incident: Str = "STORM") -> Job {
  crew = new_account(name)
  Job { order_id: order(crew, tasks, incident: incident).int_at("id"), crew }
}

pub fn Job.claim_body(self, tasks: [Text]) -> Text {
  json.object().put("work_order_id", @order_id).put("tasks", tasks).finish()
}

pub fn Job.submit(self, tasks: [Text]) -> Reply { @crew.client.post("/claims", @claim_body(tasks)) }

pub fn Job.due_for(self, tasks: [Text]) -> Text { @submit(tasks).json_at("due") }

pub fn Job.claim_id_for(self, tasks: [Text]) -> Int { @submit(tasks).int_at("id") }

// With no tasks, it rejects all that stands.
pub fn rejection_body(claim_id: Int, tasks: [Text] = []) -> Text {
  body = json.object().put("claim_id", claim_id).put("reason", "Wrong shelter")
  if tasks.is_empty() { body.finish() } else { body.put("tasks", tasks).finish() }
}

pub fn reject(claim_id: Int, tasks: [Text] = []) -> Reply {
  owner().post("/rejections", rejection_body(claim_id, tasks))
}

data Amount is Json { crew_id: Int, amount: Money }

// Reads a list of payments or balances, as each one's crew and amount.
pub fn amounts_at(reply: Reply, field: Str) -> List<(Int, Money)> {
  json.decode<List<Amount>>(reply.json_at(field)).map(entry => (entry.crew_id, entry.amount))
}

// Every payment that the client can see, oldest first.
pub fn payments(client: TestClient = owner()) -> List<(Int, Money)> {
  amounts_at(client.get("/payments"), "items")
}

// A field of the first incident's statement, as JSON.
pub fn shown(field: Str) -> Text { owner().get("/incidents/1").json_at(field) }

pub fn paid() -> List<(Int, Money)> { amounts_at(owner().get("/incidents/1"), "paid") }

// The crew's slip for the first incident, as the crew reads it.
pub fn Job.slip(self) -> Reply { @crew.client.get("/incidents/1/slips/{@crew.id}") }
