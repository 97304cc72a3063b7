// These tests break each rule in `State.rules` and `State.invariants` on purpose. The mutations
// never do, so nothing else would notice if a rule were weakened or removed.
import ../share/evening { evening_at }
import ./helpers { march }
import ./rota { Break }

fn a_day(is_published: Bool = false) -> Day {
  Day { evening: evening_at("18:20", 20), is_published }
}

fn put_request(edit db: State, person_id: Str, day: Int, choice: Choice = :iftar) {
  request = Request { choice, asked_at: Moment.epoch() }
  db.requests.put((march(day), person_id), Private(person_id, request))
}

fn put_breaks(edit db: State, day: Int, places: [(Str, Size)], limit: Limit = 2) {
  breaks = places.map(((name, wave)) => Break { person_id: name, turn: :wave(wave) })
  db.put_rota(march(day), "front", Rota { limit, breaks, has_usual_limit: limit == 2 })
}

// Today is 2 March. Yesterday's sheet and today's are published, and Ann goes at sunset today.
// Bo and Cy asked too, but had no desk when it was published. Ed, at the bar, has asked for
// tomorrow.
fn sample_state() -> State {
  var sample = State {}
  sample.desks.insert("front", Desk { name: "Front desk", usual_limit: 2 })
  for day in 1..=3 { sample.days.insert(march(day), a_day(is_published: day < 3)) }
  for person_id in ["ann", "bo", "cy"] { put_request(edit sample, person_id, 2, choice: :later) }
  put_breaks(edit sample, 2, [("ann", 0)])
  sample.desks.insert("bar", Desk { name: "Bar", usual_limit: 1 })
  sample.names.insert("ed", "Ed")
  sample.postings.insert("ed", "bar")
  put_request(edit sample, "ed", 3)
  sample
}

// Names the first rule that `user_id` breaks by this edit to the sample. Pat is the only planner.
fn broken_rule(
  user_id: Str,
  make_edit: fn(edit State),
  now: Moment = march(2).start_of_day(),
) -> Text? {
  before = sample_state()
  role: Role = if user_id == "pat" { :planner } else { :member }
  var after = copy before, tx = saved_state.fake_tx(user_id, now, role.rank())
  make_edit(edit after)
  saved_state.run_rules(before, after, edit tx)
  tx.broken_rule.map(rule => "{rule}")
}

fn is_allowed(user_id: Str, make_edit: fn(edit State)) -> Bool {
  broken_rule(user_id, make_edit) is none
}

fn is_only_for_planners(make_edit: fn(edit State)) -> Bool {
  is_allowed("pat", make_edit) and not is_allowed("ann", make_edit)
}

fn mark_off(edit db: State, person_id: Str, day: Int) {
  db.roster.put((march(day), person_id), Private(person_id, Hours.off))
}

test "only a planner sets someone else's name" {
  expect is_allowed("ann", db => db.names.put("ann", "Ann"))
  expect is_only_for_planners(db => db.names.put("bo", "Bo"))
}

test "nobody's name is replaced or removed" {
  for user_id in ["pat", "ed"] {
    expect broken_rule(user_id, db => db.names.put("ed", "Bo"))
      == "nobody's name is replaced or removed"
    expect not is_allowed(user_id, db => db.names.remove("ed"))
  }
}

test "only a planner sets up the hotel" {
  expect is_only_for_planners(db => db.desks.put("front", Desk { name: "Front", usual_limit: 9 }))
  expect is_only_for_planners(db => db.desks.put("spa", Desk { name: "Spa", usual_limit: 1 }))
  expect is_only_for_planners(db => db.postings.put("ann", "front"))
  expect is_only_for_planners(db => db.without_accounts.put("cy", Moment.epoch()))
  expect is_only_for_planners(db => db.days.put(march(4), a_day()))
  expect is_only_for_planners(db => db.days.put(march(3), a_day(is_published: true)))
  expect is_only_for_planners(db => { db.zone = :arabia })
}

test "only a planner changes a shift, even one's own" {
  expect is_only_for_planners(db => mark_off(edit db, "ann", 3))
}

test "a day that's over never changes" {
  expect broken_rule("pat", db => mark_off(edit db, "ann", 1)) == "a day that's over never changes"
  later = Day { evening: evening_at("18:30", 20), is_published: true }
  expect is_allowed("pat", db => db.days.put(march(2), later))
  expect not is_allowed("pat", db => db.days.put(march(1), later))
  expect not is_allowed("pat", db => put_request(edit db, "ann", 1))
  expect broken_rule("pat", db => put_breaks(edit db, 1, [("ann", 3)]))
    == "a day that's over never changes"
}

test "a day that's over stays over" {
  hotel_midnight = march(2).start_of_day() - 4h
  expect broken_rule("pat", db => { db.zone = :arabia }, now: hotel_midnight + 59m)
    == "a day that's over stays over"
  expect broken_rule("pat", db => { db.zone = :arabia }, now: hotel_midnight + 1h) is none
}

test "only you or a planner can change your request" {
  expect is_allowed("ann", db => put_request(edit db, "ann", 3))
  expect is_only_for_planners(db => put_request(edit db, "bo", 3))
}

test "a published break changes only through a planner" {
  expect is_only_for_planners(db => put_breaks(edit db, 2, [("ann", 1)]))
  expect is_only_for_planners(db => put_breaks(edit db, 2, []))
  expect is_only_for_planners(db => db.rotas.remove((march(2), "front")))
  expect is_only_for_planners(db => {
    db.rotas.remove((march(2), "front"))
    db.days.put(march(2), a_day(is_published: false))
  })
}

test "staff can only add their own break, to a sheet that's published, within its limit" {
  expect is_allowed("bo", db => put_breaks(edit db, 2, [("ann", 0), ("bo", 0)]))
  expect not is_allowed("cy", db => put_breaks(edit db, 2, [("ann", 0), ("bo", 0)]))
  expect not is_allowed("bo", db => put_breaks(edit db, 2, [("ann", 0), ("cy", 0), ("bo", 1)]))
  expect not is_allowed("bo", db => put_breaks(edit db, 2, [("ann", 0), ("bo", 0)], limit: 3))
  expect broken_rule("bo", db => put_breaks(edit db, 3, [("bo", 0)]))
    == "a published break changes only through a planner"
}

test "an hour after sunset, only a planner can add a break" {
  (user_id, minutes) = (each("bo", "pat"), each(60, 61))
  now = march(2).start_of_day() - 4h + 18h + 20m + 1m * minutes
  broken = broken_rule(user_id, db => put_breaks(edit db, 2, [("ann", 0), ("bo", 4)]), now: now)
  if user_id == "bo" and minutes == 61 {
    expect broken == "an hour after sunset, only a planner can add a break"
  } else {
    expect broken is none
  }
}

test "a late request never displaces anyone, whoever enters it" {
  expect not is_allowed(each("bo", "pat"), db => {
    put_request(edit db, "bo", 2)
    put_breaks(edit db, 2, [("ann", 1), ("bo", 0)])
  })
}

test "a change to published breaks leaves their limit alone" {
  expect is_allowed("pat", db => put_breaks(edit db, 2, [("ann", 0)], limit: 3))
  expect not is_allowed("pat", db => put_breaks(edit db, 2, [("ann", 1)], limit: 3))
  expect not is_allowed("pat", db => put_breaks(edit db, 2, [], limit: 1))
  own_limit = Rota { limit: 2, has_usual_limit: false }
  expect not is_allowed("pat", db => db.put_rota(march(2), "front", own_limit))
}

test "nobody has breaks at two desks on one day" {
  at_spa =
    Private(planners, Rota { limit: 1, breaks: [Break { person_id: "ann", turn: :wave(1) }] })
  expect sample_state().rotas.has_conflict((march(2), "spa"), at_spa)
  expect not sample_state().rotas.has_conflict((march(3), "spa"), at_spa)
}

// ## How the rows agree

test "every break has a request" {
  rule = "every break has a request"
  expect broken_rule("pat", db => put_breaks(edit db, 2, [("ann", 0), ("di", 0)])) == rule
  expect broken_rule("ann", db => db.requests.remove((march(2), "ann"))) == rule
  expect is_allowed("bo", db => db.requests.remove((march(2), "bo")))
}

test "a draft has no breaks" {
  rule = "a draft has no breaks"
  expect broken_rule("pat", db => db.days.put(march(2), a_day(is_published: false))) == rule
  expect rule == broken_rule("pat", db => {
    put_request(edit db, "ann", 3)
    put_breaks(edit db, 3, [("ann", 0)])
  })
}

test "a desk that has breaks exists" {
  rule = "a desk that has breaks exists"
  at_spa = Rota { limit: 1, breaks: [Break { person_id: "bo", turn: :wave(0) }] }
  expect broken_rule("pat", db => db.put_rota(march(2), "spa", at_spa)) == rule
  expect broken_rule("pat", db => db.desks.remove("front")) == rule
}

test "every break ends by midnight" {
  rule = "every break ends by midnight"
  expect is_allowed("pat", db => put_breaks(edit db, 2, [("ann", 16)]))  // from 23:40 to 00:00
  expect broken_rule("pat", db => put_breaks(edit db, 2, [("ann", 17)])) == rule
  expect rule == broken_rule("pat", db => {
    put_breaks(edit db, 2, [("ann", 16)])
    db.days.put(march(2), Day { evening: evening_at("18:21", 20), is_published: true })
  })
}

test "nobody works at a desk, or asks for a day, that doesn't exist" {
  expect broken_rule("pat", db => db.postings.put("ann", "spa")) == "a desk that has people exists"
  expect broken_rule("ann", db => put_request(edit db, "ann", 4))
    == "a day that has requests exists"
}

test "a desk that has people stays, and so does a day that has requests" {
  expect broken_rule("pat", db => db.desks.remove("bar")) == "a desk that has people exists"
  expect broken_rule("pat", db => db.days.remove(march(3))) == "a day that has requests exists"
}

test "nobody has a shift on a day that doesn't exist" {
  expect broken_rule("pat", db => mark_off(edit db, "ann", 4)) == "a day that has shifts exists"
}

test "a private row has the right owner" {
  rule = "a private row has the right owner"
  entry = Private("bo", Hours.off)
  expect broken_rule("pat", db => db.roster.put((march(3), "ann"), entry)) == rule
  request = Private("bo", Request { choice: :iftar, asked_at: Moment.epoch() })
  expect broken_rule("pat", db => db.requests.put((march(3), "ann"), request)) == rule
  expect broken_rule("pat", db => db.rotas.put((march(3), "front"), Private("bo", Rota {
    limit: 1,
  }))) == rule
}
