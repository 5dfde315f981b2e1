// Draws editions, orders and several crews' claims, and compares the server with the model.
import keys
import random { Rng }
import tasks
import server/scenarios { TestClient, kill, start }
import ./draw
import ./model
import ./price_book { Draft }
import ./scene { Account, Job, new_account, owner, publish_book, with_server }
import ./statement { Statement }

with scenarios
with Keys, keys.KeyChecks = scene.test_keys()

// Each is a shelter and a reference. The first is drawn most often, so that its story is long.
const places: List<(Text, Text)> = [("S-1", "STORM"), ("S-1", "CRASH"), ("S-2", "STORM")]

data Order { job: Job, place: Size, incident_id: Int, edition: Draft, tasks: List<Code> }

data Claim is Json {
  id: Int,
  incident_id: Int,
  work_order_id: Int,
  crew_id: Int,
  tasks: List<Code>,
  due: Money,
}

data Payment is Json { incident_id: Int, claim_id: Int, crew_id: Int, amount: Money }
data Paid is Json { crew_id: Int, amount: Money }

// What the server should hold. Only the ids come from its replies.
data World {
  crews: List<Account>,
  edition: Draft,
  orders: List<Order> = [],
  claims: List<Claim> = [],
  payments: List<Payment> = [],
}

fn World.new(edit rng: Rng) -> World {
  crews = ["ann", "bo", "cy"].map(name => new_account(name))
  World { crews, edition: publish(edit rng) }
}

fn World.claimed_on(self, incident_id: Int) -> List<Code> {
  @claims.filter(saved => saved.incident_id == incident_id).flat_map(saved => saved.tasks)
}

// ## Actions

fn publish(edit rng: Rng) -> Draft {
  draft = draw.draft(edit rng)
  expect publish_book(draft).status() == 201
  draft
}

fn World.order(edit self, crew: Account, place: Size, codes: [Code]) {
  (shelter, reference) = places[place]
  order_id = scene.order(crew, codes, shelter, reference).int_at("id")
  incident_id = owner().get("/work-orders/{order_id}").int_at("incident_id")
  expect @orders.all(other => (other.incident_id == incident_id) == (other.place == place))

  edition = @orders.first_where(other => other.place == place)?.edition else @edition
  @orders.push(Order { job: Job { crew, order_id }, place, incident_id, edition, tasks: codes })
}

fn World.cancel(edit self, order: Order) {
  id = order.job.order_id
  is_claimed = @claims.any(saved => saved.work_order_id == id)
  expect owner().delete("/work-orders/{id}").status() == if is_claimed { 409 } else { 204 }
  if not is_claimed { @orders.retain(other => other.job.order_id != id) }
}

fn World.submit(edit self, order: Order, codes: [Code]) {
  reply = order.job.submit(codes)
  is_ordered = codes.all(code => model.work_in(order.edition, order.tasks).has(code))
  expect reply.status() == if is_ordered { 201 } else { 422 }
  if is_ordered { @settle(order, codes, json.decode<Receipt>(reply.body)) }
}

fn World.settle(edit self, order: Order, codes: [Code], receipt: Receipt) {
  (incident_id, claimant) = (order.incident_id, order.job.crew.id)
  earlier = @payments
    .filter(saved => saved.incident_id == incident_id)
    .map(saved => (saved.crew_id, saved.amount))
  claims = @claims
      .filter(saved => saved.incident_id == incident_id)
      .map(saved => model.Claim { crew_id: saved.crew_id, tasks: saved.tasks })
    + [model.Claim { crew_id: claimant, tasks: codes }]

  var due: Money = 0
  for (crew_id, amount) in model.payments(order.edition, claims, earlier) {
    @payments.push(Payment { incident_id, claim_id: receipt.id, crew_id, amount })
    if crew_id == claimant { due = amount }
  }

  expect receipt.due == due
  @claims.push(Claim {
    id: receipt.id,
    incident_id,
    work_order_id: order.job.order_id,
    crew_id: claimant,
    tasks: codes,
    due,
  })
}

fn World.act(edit self, edit rng: Rng) {
  if @orders.size < 3 or rng.below(6) == 0 {
    place = if rng.below(2) == 0 { 0 } else { rng.below(places.size) }
    codes = draw.some_codes(edit rng, 1 + rng.below(draw.codes.size))
    return @order(@crews[rng.below(@crews.size)], place, codes)
  }

  order = @orders[rng.below(@orders.size)]
  allowed = model.work_in(order.edition, order.tasks)
  match rng.below(16) {
    0 => @edition = publish(edit rng)
    1 => @cancel(order)
    2 => {
      kill()
      start([])
    }
    3 => @submit(order, draw.some_codes(edit rng, 2))
    4 | 5 => @submit(order, List.filled_by(3, _ => allowed[rng.below(allowed.size)]))
    else => @submit(order, [allowed[rng.below(allowed.size)]])
  }
}

// ## Comparisons

fn World.expect_statements(self) {
  for incident_id, orders in @orders.group_by(order => order.incident_id) {
    reply = owner().get("/incidents/{incident_id}")
    shown = json.decode<Statement>(reply.body)
    ordered = orders.flat_map(order => order.tasks)
    model.expect_statement(shown, orders[0].edition, ordered, @claimed_on(incident_id))

    paid = json.decode<List<Paid>>(reply.json_at("paid"))
    expect paid.sum(balance => balance.amount) == shown.payable

    by_crew =
      @payments.filter(saved => saved.incident_id == incident_id).group_by(saved => saved.crew_id)
    expect paid.map(balance => (balance.crew_id, balance.amount)).sorted()
      == by_crew.map((crew_id, own) => (crew_id, own.sum(saved => saved.amount))).sorted()
  }
}

fn World.expect_lists(self, client: TestClient, sees_crew: fn(Int) -> Bool) {
  expect json.decode<List<Claim>>(client.get("/claims").json_at("items"))
    == @claims.filter(saved => sees_crew(saved.crew_id))
  expect json.decode<List<Payment>>(client.get("/payments").json_at("items"))
    == @payments.filter(saved => sees_crew(saved.crew_id))
}

fn World.expect_everything(self) {
  @expect_statements()
  @expect_lists(owner(), _ => true)
  for crew in @crews { @expect_lists(crew.client, crew_id => crew_id == crew.id) }
}

test "the server agrees with the model on drawn books, orders and claims" (seed: u64) {
  set_time_limit(5m)
  with_server(() => {
    var rng = random.new(seed)
    var world = World(edit rng)
    for _ in 0..4 {
      for _ in 0..8 { world.act(edit rng) }
      world.expect_everything()
    }
  })
}

test "claims that race are settled as if they had come one by one, in order of id" (seed: u64) {
  set_time_limit(5m)
  with_server(() => {
    var rng = random.new(seed)
    var world = World(edit rng)
    for crew in copy world.crews { world.order(crew, 0, draw.codes) }

    parts = draw.codes.map(code => (world.orders[rng.below(world.orders.size)], code))
    replies = tasks.map(parts, ((order, code)) => order.job.submit([code]))
    expect replies.all(reply => reply.status() == 201)

    receipts = replies.map(reply => json.decode<Receipt>(reply.body))
    for at in List.filled_by(parts.size, index => index).sorted_by(index => receipts[index].id) {
      (order, code) = parts[at]
      world.settle(order, [code], receipts[at])
    }

    world.expect_everything()
  })
}
