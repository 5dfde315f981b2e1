// The owner publishes the price book a whole edition at a time, and an edition never changes.
import error
import json { Json }
import sql { Row }
import server/db { Tx }
import server/http { Created, SignedIn }
import server/row
import server/verbs { Verbs }
import ./access { Login, Owner }
import ./api { Added }
import ./price_book { Book, Combination, Draft, Flaw, Refusal, Task }

pub fn add_routes(edit router: http.Router<Login>) {
  router.with(http.Options { max_body: 2_000_000 }, group => {
    group.change("POST /price-books", publish)
  })

  router.query("GET /price-books/current", show_current)
  router.query("GET /price-books/:id", show)
}

fn publish(owner: Owner, edit tx: Tx, draft: Draft) -> Created<Added> {
  _ = Book.checked(draft) catch refusal { fail explain(refusal, draft) }
  Created(row.required(tx.execute_one<Added>("""
    insert into {access.editions_to_publish(owner)} (contents) values ({json.AsText(copy draft)})
    returning id
    """)))
}

fn explain(refusal: Refusal, draft: Draft) -> error.Error {
  field = if draft.tasks.find_last_where(task => task.code == refusal.code) is some(at) {
    "tasks[{at}]"
  } else {
    at = draft.combinations.find_last_where(combination => combination.code == refusal.code)
      else panic("a refusal names a task or a combination")
    "combinations[{at}]"
  }

  api.refuse(field, describe(refusal.flaw), code: "{refusal.flaw}")
}

fn describe(flaw: Flaw) -> error.Sentence {
  match flaw {
    :repeated_code => "has the code of another task or combination"
    :unknown_task => "lists a code that isn't a task of this book"
    :repeated_task => "lists a task twice"
    :circular => "includes or excludes itself, directly or through other tasks"
    :too_few_tasks => "needs at least two tasks"
    :clashing_tasks => "could never apply, as one of its tasks includes or excludes another"
    :overpriced => "costs more than its tasks do separately"
  }
}

data Stored is Row { id: Int, published_at: Moment, contents: json.AsText<Draft> }

data Edition is Json {
  id: Int,
  published_at: Moment,
  tasks: List<Task>,
  combinations: List<Combination>,
}

fn show(_: SignedIn<Login>, edit tx: Tx, id: Int) -> Edition {
  stored = error.found(tx.find<Stored>(access.editions(), id))
  Draft { tasks, combinations } = stored.contents.value
  Edition { id, published_at: stored.published_at, tasks, combinations }
}

fn show_current(caller: SignedIn<Login>, edit tx: Tx) -> Edition {
  id = error.found(current_id(edit tx))
  show(caller, edit tx, id)
}

pub fn current_id(edit tx: Tx) -> Int? {
  tx.one<Int>("select id from {access.editions()} order by id desc limit 1")
}

pub fn load(edit tx: Tx, id: Int) -> Book {
  stored = row.required(tx.find<Stored>(access.editions(), id))
  Book(stored.contents.value) catch _ { panic("an edition is checked before it's published") }
}
