import keys
import server/scenarios
import ./sample
import ./scene { new_account, owner, publish_book, with_server }

with scenarios
with Keys, keys.KeyChecks = scene.test_keys()

test "a new edition becomes the current one, and the old one can still be read" {
  with_server(() => {
    crew = new_account("ann").client
    expect crew.get("/price-books/current").status() == 404

    first = publish_book().int_at("id")
    second = publish_book(Draft { tasks: [sample.task("sweep", 27.50)] }).int_at("id")
    expect crew.get("/price-books/current").int_at("id") == second
    expect crew.get("/price-books/current").json_at("tasks.0.price") == "27.50"
    expect json.decode<Draft>(crew.get("/price-books/{first}").body) == sample.draft()
  })
}

test "only the owner publishes" {
  with_server(() => {
    other = new_account("ann", each("crew", "supervisor")).client
    expect other.post("/price-books", json.encode(sample.draft())).status() == 403
  })
}

test "a refusal says which entry is wrong, and why" {
  with_server(() => {
    reply = publish_book(Draft { tasks: [sample.task("a", 1), sample.task("b", 1, ["b"])] })
    expect (reply.status(), reply.text_at("field"), reply.text_at("code"))
      == (422, "tasks[1]", "circular")

    lone = Draft { tasks: [sample.task("a", 1)], combinations: [sample.combination("b", 1, ["a"])] }
    expect publish_book(lone).text_at("field") == "combinations[0]"
    expect owner().get("/price-books/current").status() == 404
  })
}

test "a price is a whole number of cents, within its range" {
  with_server(() => {
    for price in ["-0.01", "1.005", "10000000.01"] {
      body = `{"tasks":[{"code":"a","name":"A","price":` + price + `}]}`
      expect owner().post("/price-books", body).status() == 400
    }
  })
}
