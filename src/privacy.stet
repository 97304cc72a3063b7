// Proves that staff aren't told a colleague's shift, or who has asked for a break. Nothing calls
// this code, so add a proof for each new export that staff may call.
import time
import server/backend { Now, User }
import server/private_rows { Private }
import ../share/hours { Hours }
import ./my_breaks
import ./requests
import ./rota { Choice }
import ./state { Request, State }

// Someone's request and roster entry for a day, or that they have none.
pub data Secret {
  date: time.Date,
  person_id: Text,
  request: Private<Request>?,
  entry: Private<Hours>?,
}

fn Secret.save(self, edit db: State) {
  key = (@date, @person_id)
  if @request is some(stored) { db.requests.put(key, stored) } else { db.requests.remove(key) }
  if @entry is some(stored) { db.roster.put(key, stored) } else { db.roster.remove(key) }
}

type Outcome<T, E> = replied(T) | refused(E)

fn outcome<T, E>(call: fn() -> T fails E) -> Outcome<T, E> {
  :replied(call() catch refusal { return :refused(refusal) })
}

// A colleague's request or shift makes no difference to a user's own screen.
pub fn overview_keeps_secret(
  user: User,
  edit db: State,
  now: Now,
  secret: Secret,
) -> ProofOnly<Bool> fails nothing {
  claim result

  if secret.person_id == user.id { return proof_only(true) }
  before = outcome(() => my_breaks.overview(user, db, now))
  secret.save(edit db)
  after = outcome(() => my_breaks.overview(user, db, now))
  proof_only(identical(before, after))
}

// Nor does it to whether their own request is refused, or why.
pub fn asking_keeps_secret(
  user: User,
  db: State,
  now: Now,
  date: time.Date,
  choice: Choice?,
  secret: Secret,
) -> ProofOnly<Bool> fails nothing {
  claim result

  if secret.person_id == user.id { return proof_only(true) }
  var one = copy db, other = copy db

  // allow(lost-edit): This copy is only for comparing the two replies.
  secret.save(edit other)

  // allow(lost-edit): So is this one.
  before = outcome(() => requests.ask(user, edit one, now, date, choice))
  after = outcome(() => requests.ask(user, edit other, now, date, choice))
  proof_only(identical(before, after))
}

// Nor to the answer when they withdraw a run of days.
pub fn withdrawing_keeps_secret(
  user: User,
  db: State,
  now: Now,
  first_date: time.Date,
  last_date: time.Date,
  secret: Secret,
) -> ProofOnly<Bool> fails nothing {
  claim result

  if secret.person_id == user.id { return proof_only(true) }
  var one = copy db, other = copy db

  // allow(lost-edit): This copy is only for comparing the two replies.
  secret.save(edit other)

  // allow(lost-edit): So is this one.
  before = outcome(() => requests.withdraw_run(user, edit one, now, first_date, last_date))
  after = outcome(() => requests.withdraw_run(user, edit other, now, first_date, last_date))
  proof_only(identical(before, after))
}

// A colleague's whole run makes no difference to a user's own screen either.
pub fn overview_hides_run(
  user: User,
  colleague: User,
  edit db: State,
  now: Now,
  first_date: time.Date,
  last_date: time.Date,
) -> ProofOnly<Bool> fails nothing {
  claim result

  if colleague.id == user.id { return proof_only(true) }
  before = outcome(() => my_breaks.overview(user, db, now))
  _ = outcome(() => requests.withdraw_run(colleague, edit db, now, first_date, last_date))
  after = outcome(() => my_breaks.overview(user, db, now))
  proof_only(identical(before, after))
}
