// Draws editions, orders, several crews' claims and rejections, and compares the server with the
// model.
import keys
import random { Rng }
import tasks
import server/scenarios { TestClient, kill, start }
import server/test_db
import ./draw
import ./model
import ./price_book { Draft }
import ./scene { Account, Job, new_account, owner, publish_book, with_server }
import ./slip { Slip }
import ./statement { Statement }

with scenarios
with Keys, keys.KeyChecks = scene.test_keys()

// Each is a shelter and a reference. The first is drawn most often, so that its story is long.
const places: List<(Text, Text)> = [("S-1", "STORM"), ("S-1", "CRASH"), ("S-2", "STORM")]

data SavedOrder { job: Job, incident_id: Int, edition: Draft, tasks: List<Code> }

data SavedClaim is Json {
  id: Int,
  incident_id: Int,
  work_order_id: Int,
  crew_id: Int,
  tasks: List<Code>,
  rejected: List<Code> = [],
  due: Money,
}

fn SavedClaim.standing(self) -> List<Code> { @tasks.filter(code => not @rejected.has(code)) }

data SavedRejection is Json {
  id: Int,
  incident_id: Int,
  claim_id: Int,
  crew_id: Int,
  tasks: List<Code>,
}

data SavedPayment is Json {
  incident_id: Int,
  claim_id: Int,
  rejection_id: Int? = none,
  crew_id: Int,
  amount: Money,
}

data SavedIncident { id: Int, place: Size, edition: Draft }

// What the server should hold. Only the ids come from its replies.
data World {
  crews: List<Account>,
  edition: Draft,
  incidents: List<SavedIncident> = [],
  orders: List<SavedOrder> = [],
  claims: List<SavedClaim> = [],
  rejections: List<SavedRejection> = [],
  payments: List<SavedPayment> = [],
}

fn World.new(edit rng: Rng) -> World {
  crews = ["ann", "bo", "cy"].map(name => new_account(name))
  World { crews, edition: publish(edit rng) }
}

fn World.standing_on(self, incident_id: Int) -> List<model.Claim> {
  @claims
    .filter(saved => saved.incident_id == incident_id and not saved.standing().is_empty())
    .map(saved => model.Claim { crew_id: saved.crew_id, tasks: saved.standing() })
}

fn World.paid_on(self, incident_id: Int) -> List<(Int, Money)> {
  @payments
    .filter(saved => saved.incident_id == incident_id)
    .map(saved => (saved.crew_id, saved.amount))
}

// ## Actions

fn publish(edit rng: Rng) -> Draft {
  draft = draw.draft(edit rng)
  expect publish_book(draft).status() == 201
  draft
}

fn World.order(edit self, crew: Account, place: Size, codes: [Code]) {
  (shelter, reference) = places[place]
  order_id = scene.order(crew, codes, shelter, reference).int_at("id")
  incident_id = owner().get("/work-orders/{order_id}").int_at("incident_id")
  expect @incidents.all(other => (other.id == incident_id) == (other.place == place))

  edition = @incidents.first_where(other => other.place == place)?.edition else @edition
  @incidents.push_unique(SavedIncident { id: incident_id, place, edition })
  @orders.push(SavedOrder { job: Job { crew, order_id }, incident_id, edition, tasks: codes })
}

fn World.cancel(edit self, order: SavedOrder) {
  id = order.job.order_id
  is_claimed = @claims.any(saved => saved.work_order_id == id and not saved.standing().is_empty())
  expect owner().delete("/work-orders/{id}").status() == if is_claimed { 409 } else { 204 }
  if not is_claimed { @orders.retain(other => other.job.order_id != id) }

  in_use = @orders.map(other => other.incident_id) + @claims.map(saved => saved.incident_id)
  @incidents.retain(incident => in_use.has(incident.id))
}

fn World.submit(edit self, order: SavedOrder, codes: [Code]) {
  reply = order.job.submit(codes)
  is_ordered = codes.all(code => model.with_parts(order.edition, order.tasks).has(code))
  expect reply.status() == if is_ordered { 201 } else { 422 }
  if is_ordered { @settle(order, codes, json.decode<Receipt>(reply.body)) }
}

fn World.settle(edit self, order: SavedOrder, codes: [Code], receipt: Receipt) {
  (incident_id, claimant) = (order.incident_id, order.job.crew.id)
  claims = @standing_on(incident_id) + [model.Claim { crew_id: claimant, tasks: codes }]

  var due: Money = 0
  for (crew_id, amount) in model.payments(order.edition, claims, @paid_on(incident_id)) {
    @payments.push(SavedPayment { incident_id, claim_id: receipt.id, crew_id, amount })
    if crew_id == claimant { due = amount }
  }

  expect receipt.due == due
  @claims.push(SavedClaim {
    id: receipt.id,
    incident_id,
    work_order_id: order.job.order_id,
    crew_id: claimant,
    tasks: codes,
    due,
  })
}

// With no codes, it rejects all that stands.
fn World.reject(edit self, at: Size, codes: [Code]) {
  made = copy @claims[at]
  reply = scene.reject(made.id, codes)
  chosen = Set.of((if codes.is_empty() { made.standing() } else { copy codes }).sorted()).keys()
  is_listed = chosen.all(code => made.tasks.has(code))
  stands = not chosen.is_empty() and chosen.all(code => made.standing().has(code))
  expect reply.status() == if stands { 201 } else if is_listed { 409 } else { 422 }
  if not stands { return }

  @claims[at].rejected = (made.rejected + chosen).sorted()
  SavedClaim { id: claim_id, incident_id, crew_id, .. } = made
  incident = @incidents.first_where(other => other.id == incident_id) else panic("it has a claim")
  standing = @standing_on(incident_id)
  corrections = model.payments(incident.edition, standing, @paid_on(incident_id))
  expect scene.amounts_at(reply, "payments") == corrections
  expect reply.json_at("payable")
    == model.total(incident.edition, standing.flat_map(left => left.tasks)).text()

  id = reply.int_at("id")
  @rejections.push(SavedRejection { id, incident_id, claim_id, crew_id, tasks: chosen })
  for (paid_crew, amount) in corrections {
    @payments.push(SavedPayment {
      incident_id,
      claim_id,
      rejection_id: id,
      crew_id: paid_crew,
      amount,
    })
  }
}

fn World.reject_something(edit self, edit rng: Rng) {
  if @claims.is_empty() { return }

  at = rng.below(@claims.size)
  listed = copy @claims[at].tasks
  match rng.below(6) {
    0 => @reject(at, draw.some_codes(edit rng, 1))
    1 | 2 => @reject(at, List.filled_by(1 + rng.below(2), _ => listed[rng.below(listed.size)]))
    else => @reject(at, [])
  }
}

fn World.act(edit self, edit rng: Rng) {
  if @orders.size < 3 or rng.below(6) == 0 {
    place = if rng.below(2) == 0 { 0 } else { rng.below(places.size) }
    codes = draw.some_codes(edit rng, 1 + rng.below(draw.codes.size))
    return @order(@crews[rng.below(@crews.size)], place, codes)
  }

  order = @orders[rng.below(@orders.size)]
  allowed = model.with_parts(order.edition, order.tasks)
  match rng.below(16) {
    0 => @edition = publish(edit rng)
    1 => @cancel(order)
    2 => {
      kill()
      start([])
    }
    3 => @submit(order, draw.some_codes(edit rng, 2))
    4 | 5 => @submit(order, List.filled_by(3, _ => allowed[rng.below(allowed.size)]))
    else => @submit(order, [allowed[rng.below(allowed.size)]])
  }
}

// ## Comparisons

fn World.expect_statements(self) {
  expect owner().get("/incidents").int_at("items.size") == @incidents.size
  for SavedIncident { id, edition, .. } in @incidents {
    reply = owner().get("/incidents/{id}")
    shown = json.decode<Statement>(reply.body)
    ordered = @orders.filter(order => order.incident_id == id).flat_map(order => order.tasks)
    standing = @standing_on(id)
    model.expect_statement(shown, edition, ordered, standing.flat_map(made => made.tasks))

    all = @claims.filter(saved => saved.incident_id == id).flat_map(saved => saved.tasks)
    expect reply.json_at("rejected") == (model.full_price(edition, all) - shown.claimed).text()

    paid = scene.amounts_at(reply, "paid")
    expect paid == model.holdings(edition, standing)
    expect paid == model.totals(@paid_on(id)) and paid.sum(balance => balance.1) == shown.payable
  }
}

fn World.expect_slip(self, incident: SavedIncident, crew: Account) {
  path = "/incidents/{incident.id}/slips/{crew.id}"
  (reply, for_owner) = (crew.client.get(path), owner().get(path))
  expect (reply.status(), reply.body) == (for_owner.status(), for_owner.body)

  own = @claims.filter(saved => saved.incident_id == incident.id and saved.crew_id == crew.id)
  has_order =
    @orders.any(order => order.incident_id == incident.id and order.job.crew.id == crew.id)
  if own.is_empty() and not has_order {
    expect reply.status() == 404
    return
  }

  model.expect_slip(
    json.decode<Slip>(reply.body),
    incident.edition,
    standing: own.flat_map(saved => saved.standing()),
    rejected: own.flat_map(saved => saved.tasks.filter(code => saved.rejected.has(code))),
    paid: @paid_on(incident.id).filter(payment => payment.0 == crew.id).sum(payment => payment.1),
  )
}

fn World.expect_lists(self, client: TestClient, sees_crew: fn(Int) -> Bool) {
  expect json.decode<List<SavedClaim>>(client.get("/claims").json_at("items"))
    == @claims.filter(saved => sees_crew(saved.crew_id))
  expect json.decode<List<SavedRejection>>(client.get("/rejections").json_at("items"))
    == @rejections.filter(saved => sees_crew(saved.crew_id))
  expect json.decode<List<SavedPayment>>(client.get("/payments").json_at("items"))
    == @payments.filter(saved => sees_crew(saved.crew_id))
}

fn World.expect_everything(self) {
  @expect_statements()
  @expect_lists(owner(), _ => true)
  for crew in @crews {
    @expect_lists(crew.client, crew_id => crew_id == crew.id)
    for incident in @incidents { @expect_slip(incident, crew) }
  }
}

test "the server agrees with the model on drawn books, orders and claims" (seed: u64) {
  set_time_limit(5m)
  with_server(() => {
    var rng = random.new(seed)
    var world = World(edit rng)
    for _ in 0..4 {
      for _ in 0..8 { world.act(edit rng) }
      world.expect_everything()
    }
  })
}

test "the server agrees with the model when claims are rejected along the way" (seed: u64) {
  set_time_limit(5m)
  with_server(() => {
    var rng = random.new(seed)
    var world = World(edit rng)
    for _ in 0..6 {
      for _ in 0..5 { world.act(edit rng) }
      for _ in 0..2 { world.reject_something(edit rng) }
      if rng.below(2) == 0 and world.orders.first() is some(order) { world.cancel(copy order) }
      world.expect_statements()
    }

    world.expect_everything()
  })
}

test "a claim and a rejection read standing work in the same order" (seed: u64) {
  set_time_limit(5m)
  with_server(() => {
    var rng = random.new(seed)
    var world = World(edit rng)
    for crew in copy world.crews { world.order(crew, 0, draw.codes) }
    for made in draw.claims(edit rng) { world.submit(world.orders[made.crew_id], made.tasks) }
    for _ in 0..2 { world.reject_something(edit rng) }

    expected = world.standing_on(1).flat_map(made => work_by(made.crew_id, made.tasks))
    with db.Pool = db.new_pool(), db.Db = test_db.of_scene() {
      expect in_claimed_order(db.transaction(tx => standing_claims(edit tx, 1))) == expected
      expect db.transaction(tx => standing_work(edit tx, 1)) == Set.of(expected).keys()
    }
  })
}

test "claims that race are settled as if they had come one by one, in order of id" (seed: u64) {
  set_time_limit(5m)
  with_server(() => {
    var rng = random.new(seed)
    var world = World(edit rng)
    for crew in copy world.crews { world.order(crew, 0, draw.codes) }

    parts = draw.codes.map(code => (world.orders[rng.below(world.orders.size)], code))
    replies = tasks.map(parts, ((order, code)) => order.job.submit([code]))
    expect replies.all(reply => reply.status() == 201)

    receipts = replies.map(reply => json.decode<Receipt>(reply.body))
    for at in List.filled_by(parts.size, index => index).sorted_by(index => receipts[index].id) {
      (order, code) = parts[at]
      world.settle(order, [code], receipts[at])
    }

    world.expect_everything()
  })
}

test "rejections that race claims and each other leave what the standing claims would" (seed: u64) {
  set_time_limit(5m)
  with_server(() => {
    var rng = random.new(seed)
    var world = World(edit rng)
    for crew in copy world.crews { world.order(crew, 0, draw.codes) }
    for order in copy world.orders { world.submit(order, draw.some_codes(edit rng, 2)) }

    // Two supervisors reject the first claim, a third rejects the next, and every crew claims more.
    targets = [0, 0, 1].map(at => world.claims[at].id)
    more = world.orders.map(order => (order.job, draw.some_codes(edit rng, 2)))
    (rejected, claimed) = tasks.all(
      () => tasks.map(targets, id => scene.reject(id).status()),
      () => tasks.map(more, ((job, codes)) => (job.claim_id_for(codes), job.crew.id, codes)),
    )
    expect rejected == [201, 409, 201] or rejected == [409, 201, 201]

    standing = world.standing_on(1)[2..]
      + claimed.sorted().map(((_, crew_id, codes)) => model.Claim { crew_id, tasks: codes })
    expect scene.paid() == model.holdings(world.edition, standing)
    expect scene.paid() == model.totals(scene.payments())
  })
}
