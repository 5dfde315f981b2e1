// Stories of crews that share an incident, and the payments that each claim leads to.
import keys
import server/scenarios
import ./ledger { Receipt }
import ./price_book { Draft }
import ./sample
import ./scene {
  new_job, owner, paid, payments, publish_book, shown, with_book, with_server, with_tangled_book,
}

with scenarios
with Keys, keys.KeyChecks = scene.test_keys()

fn payments_of(claim_id: Int) -> List<(Int, Money)> {
  json.decode<List<ListedPayment>>(owner().get("/payments").json_at("items"))
    .filter(payment => payment.claim_id == claim_id)
    .map(payment => (payment.crew_id, payment.amount))
}

// ## Parts and combinations

test "an excess is owed back by the crew whose part came last, and each sees only its own" {
  (is_refit_by_ann, has_other_work) = (each(false, true), each(false, true))
  with_tangled_book(() => {
    (ann, bo, cy) = (new_job("ann", ["refit"]), new_job("bo", ["roof"]), new_job("cy", ["refit"]))
    expect [ann.due_for(["glass"]), bo.due_for(["roof"])] == ["180.00", "300.00"]

    var earlier: List<(Int, Money)> = [(ann.crew.id, 180), (bo.crew.id, 300)]
    if has_other_work {
      di = new_job("di", ["seat"])
      expect di.due_for(["seat"]) == "100.00"
      earlier.push((di.crew.id, 100))
    }

    expect (if is_refit_by_ann { ann } else { cy }).due_for(["refit"]) == "0.00"
    expect payments() == earlier + [(bo.crew.id, -80)]
    expect [ann, bo, cy].map(job => payments(job.crew.client).size) == [1, 2, 0]
    expect bo.crew.client.get("/claims").int_at("items.size") == 1
  })
}

test "a cheaper whole lowers the pay for its own part, and for no other work" {
  with_book(() => {
    _ = publish_book(Draft {
      tasks: [
        sample.task("glass", 100),
        sample.task("roof", 100),
        sample.task("reglaze", 90, includes: ["glass"]),
        sample.task("reroof", 80, includes: ["roof"]),
      ],
    })

    (ann, bo, cy) =
      (new_job("ann", ["reglaze"]), new_job("bo", ["roof"]), new_job("cy", ["reroof"]))
    expect [ann.due_for(["glass"]), bo.due_for(["roof"]), ann.due_for(["reglaze"])]
      == ["100.00", "100.00", "-10.00"]
    expect cy.due_for(["reroof"]) == "0.00"
    expect payments().last() == (bo.crew.id, -20)
  })
}

test "a duplicate earns a crew nothing, and it doesn't see what its claim pays another" {
  with_tangled_book(() => {
    (ann, bo) = (new_job("ann", ["seat", "bin"]), new_job("bo", ["seat", "bolts"]))
    expect [ann.due_for(["seat", "bin"]), bo.due_for(["seat", "bolts"])] == ["120.00", "0.00"]
    expect payments_of(2) == [(ann.crew.id, 80)]
    expect shown("payable") == "200.00"
    expect payments(bo.crew.client).is_empty()
  })
}

test "a larger combination pays the crew that bore the smaller one's reduction" {
  with_tangled_book(() => {
    (ann, bo, cy) = (new_job("ann", ["seat"]), new_job("bo", ["bin"]), new_job("cy", ["bolts"]))
    expect [ann.due_for(["seat"]), bo.due_for(["bin"]), cy.due_for(["bolts"])]
      == ["100.00", "20.00", "0.00"]
    expect payments_of(3) == [(bo.crew.id, 80)]
    expect paid() == [(ann.crew.id, 100), (bo.crew.id, 100)]
  })
}

test "an included task isn't paid out of another crew's combination" {
  lists_sweep = each(true, false)
  with_tangled_book(() => {
    (ann, bo) = (new_job("ann", ["glass"]), new_job("bo", ["seat", "bin"]))
    cy = new_job("cy", ["bolts"])
    if lists_sweep { expect ann.due_for(["sweep"]) == "25.00" }
    expect ann.due_for(["glass"]) == if lists_sweep { "155.00" } else { "180.00" }
    expect [bo.due_for(["seat", "bin"]), cy.due_for(["bolts"])] == ["120.00", "0.00"]
    expect payments_of(if lists_sweep { 4 } else { 3 }) == [(bo.crew.id, 80)]
    expect (shown("payable"), paid()) == ("380.00", [(ann.crew.id, 180), (bo.crew.id, 200)])
  })
}

test "a crew is due the whole change in the total if no other crew's earnings change" {
  with_tangled_book(() => {
    (ann, bo) = (new_job("ann", ["sweep", "bolts"]), new_job("bo", ["glass"]))
    expect [ann.due_for(["sweep"]), bo.due_for(["glass"]), ann.due_for(["bolts"])]
      == ["25.00", "155.00", "10.00"]

    alone = new_job("cy", ["glass", "board", "ply"], incident: "LATER")
    expect [alone.due_for(["glass"]), alone.due_for(["board"]), alone.due_for(["ply"])]
      == ["180.00", "-150.00", "190.00"]
  })
}

// ## Exclusions

test "work that becomes payable again is paid to the crew that did it" {
  with_tangled_book(() => {
    (ann, bo, cy) = (new_job("ann", ["glass"]), new_job("bo", ["board"]), new_job("cy", ["ply"]))
    expect [ann.due_for(["glass"]), bo.due_for(["board"]), cy.due_for(["ply"])]
      == ["180.00", "30.00", "40.00"]
    expect payments_of(2) == [(ann.crew.id, -180), (bo.crew.id, 30)]
    expect payments_of(3) == [(bo.crew.id, -30), (ann.crew.id, 180), (cy.crew.id, 40)]
    expect shown("payable") == "220.00"
    expect paid() == [(ann.crew.id, 180), (cy.crew.id, 40)]
  })
}

test "a crew keeps its pay for other work while exclusions come and go" {
  with_tangled_book(() => {
    (ann, bo, cy) =
      (new_job("ann", ["glass"]), new_job("bo", ["bolts", "board"]), new_job("cy", ["ply"]))
    expect [bo.due_for(["bolts"]), ann.due_for(["glass"]), bo.due_for(["board"])]
      == ["10.00", "180.00", "30.00"]
    expect payments_of(3) == [(ann.crew.id, -180), (bo.crew.id, 30)]
    expect cy.due_for(["ply"]) == "40.00"
    expect payments_of(4) == [(bo.crew.id, -30), (ann.crew.id, 180), (cy.crew.id, 40)]
    expect shown("payable") == "230.00"
  })
}

test "pay for work that's excluded is taken from its own crew, and no other" {
  with_tangled_book(() => {
    (ann, bo, cy) = (new_job("ann", ["glass"]), new_job("bo", ["board"]), new_job("cy", ["seat"]))
    expect [ann.due_for(["glass"]), cy.due_for(["seat"]), bo.due_for(["board"])]
      == ["180.00", "100.00", "30.00"]
    expect payments_of(3) == [(ann.crew.id, -180), (bo.crew.id, 30)]
    expect (shown("payable"), paid()) == ("130.00", [(bo.crew.id, 30), (cy.crew.id, 100)])
    expect [ann, bo, cy].map(job => job.slip().json_at("adjustment")) == ["-180.00", "0.00", "0.00"]
    expect scene.amounts_at(scene.reject(3), "payments") == [(bo.crew.id, -30), (ann.crew.id, 180)]
  })
}

test "a part is paid back when its whole turns out to be excluded, and paid again when it isn't" {
  with_tangled_book(() => {
    (ann, bo, cy) = (new_job("ann", ["glass"]), new_job("bo", ["board"]), new_job("cy", ["ply"]))
    expect [ann.due_for(["sweep"]), bo.due_for(["board"]), ann.due_for(["glass"])]
      == ["25.00", "30.00", "-25.00"]
    expect shown("payable") == "30.00"

    expect payments_of(cy.claim_id_for(["ply"]))
      == [(bo.crew.id, -30), (ann.crew.id, 180), (cy.crew.id, 40)]
    expect shown("payable") == "220.00"
  })
}

// ## The order of claims and tasks

test "a crew holds the same for two claims as for one, and so does every other" {
  is_split = each(true, false)
  with_tangled_book(() => {
    (ann, bo) = (new_job("ann", ["glass"]), new_job("bo", ["board", "ply"]))
    _ = ann.submit(["glass"])
    if is_split {
      expect [bo.due_for(["board"]), bo.due_for(["ply"])] == ["30.00", "10.00"]
      expect payments_of(3) == [(ann.crew.id, 180), (bo.crew.id, 10)]
    } else {
      expect bo.due_for(["board", "ply"]) == "40.00"
    }

    expect paid() == [(ann.crew.id, 180), (bo.crew.id, 40)]
  })
}

// Each claim is a crew, counting from 0, and one task. Returns each crew's payments, in order.
fn payments_by_crew(claims: [(Size, Text)]) -> List<(Int, Money)> {
  jobs = ["ann", "bo", "cy", "di"].map(name => new_job(name, ["refit", "seat", "bin"]))
  for (crew, task) in claims {
    receipt = json.decode<Receipt>(jobs[crew].submit([task]).body)
    own = payments_of(receipt.id).filter(payment => payment.0 == jobs[crew].crew.id)
    expect receipt.due == own.sum(payment => payment.1)
  }

  payments().map(((crew_id, amount)) => (crew_id - jobs[0].crew.id, amount))
}

test "parts and combinations are shared in the order that their tasks were claimed" {
  cases: List<(List<(Size, Text)>, List<(Int, Money)>)> = [
    ([(0, "sweep"), (1, "glass"), (2, "refit")], [(0, 25), (1, 155), (2, 220)]),
    ([(0, "sweep"), (1, "refit"), (2, "glass")], [(0, 25), (1, 375)]),
    ([(0, "seat"), (1, "bin")], [(0, 100), (1, 20)]),
  ]
  (claims, expected) = cases[each(0..3)]
  with_tangled_book(() => { expect payments_by_crew(claims) == expected })
}

// Bo's sweep takes from Ann's glass or her door, whichever she listed first.
test "a claim's tasks keep the order that it lists them in, even once one is rejected" {
  (is_door_first, is_rejected) = (each(true, false), each(true, false))
  with_server(() => {
    _ = publish_book(Draft {
      tasks: sample.tangled_draft().tasks + [sample.task("door", 10, includes: ["sweep"])],
    })

    (ann, bo) = (new_job("ann", ["door", "glass", "bolts"]), new_job("bo", ["sweep"]))
    _ = bo.submit(["sweep"])
    (first, last): (Text, Text) = if is_door_first { ("door", "glass") } else { ("glass", "door") }
    claim_id = ann.claim_id_for([first, "bolts", last, first])
    if is_rejected { expect scene.reject(claim_id, ["bolts"]).status() == 201 }

    expect bo.due_for(["sweep"]) == "0.00"
    expect bo.slip().json_at("paid") == if is_door_first { "10.00" } else { "25.00" }
  })
}
