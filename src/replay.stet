// Works out what a rejection leads to, by settling an incident's standing claims from the start.
import sql { Row }
import ./price_book { Book, Code, Money }
import ./settlement { Balance, History, Payment, Work }

// What stands of a claim, which may be nothing.
pub data Standing is Row { id: Int, crew_id: Int, tasks: List<Code> }

// Takes these tasks off one of the claims, however often it lists them.
pub fn without(take claims: List<Standing>, claim_id: Int, rejected: [Code]) -> List<Standing> {
  for edit made in claims {
    if made.id == claim_id { made.tasks.retain(task => not rejected.has(task)) }
  }

  claims
}

pub data Correction {
  payable: Money,           // The price of the work that stands.
  balances: List<Balance>,  // What each crew is to hold. The one that was paid last comes first.
  payments: List<Payment>,  // These bring each crew to that from what it holds now.
}

// `claims` has the oldest first.
pub fn correct(book: Book, claims: [Standing], held: [Balance]) -> Correction {
  balances = replay(book, claims)
  Correction {
    payable: balances.sum(balance => balance.amount),
    payments: differences(held, balances),
    balances,
  }
}

// Repeating a task pays nothing, and changes no ceiling. So repeats are left out, and however many
// claims there are, no more are settled than the book has tasks.
fn replay(book: Book, claims: [Standing]) -> List<Balance> {
  var history = History {}, done = Set<Code>(), crews = Set<Int>()
  for Standing { crew_id, tasks, .. } in claims {
    first_task = tasks.first() else continue
    fresh = Set.of(tasks.filter(task => not done.has(task))).keys()
    if not fresh.is_empty() {
      payments = settlement.settle(book, history, crew_id, fresh).payments
      history.balances = balances_after(history.balances, payments)
      history.claimed += fresh.map(task => Work { crew_id, task })
    } else if not crews.has(crew_id) {
      history.claimed.push(Work { crew_id, task: first_task })  // Even a repeat sets its turn.
    }

    done.extend(fresh)
    crews.add(crew_id)
  }

  history.balances
}

// A crew that's paid goes to the front, and one that pays back keeps its place.
fn balances_after(before: [Balance], payments: [Payment]) -> List<Balance> {
  var held = Map<Int, Money>()
  for payment in reverse payments {
    if payment.amount > 0 { held[payment.crew_id] = 0 }
  }

  for balance in before { held.get_or_insert(balance.crew_id, 0) += balance.amount }
  for payment in payments { held.get_or_insert(payment.crew_id, 0) += payment.amount }
  held.map((crew_id, amount) => Balance { crew_id, amount })
}

// Paybacks come first, and then the others, each by rising crew id.
fn differences(held: [Balance], wanted: [Balance]) -> List<Payment> {
  var changes = Map<Int, Money>()
  for balance in wanted { changes.get_or_insert(balance.crew_id, 0) += balance.amount }
  for balance in held { changes.get_or_insert(balance.crew_id, 0) -= balance.amount }
  changes
    .map((crew_id, amount) => Payment { crew_id, amount })
    .filter(payment => payment.amount != 0)
    .sorted_by(payment => (payment.amount > 0, payment.crew_id))
}
