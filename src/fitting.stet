// Fitting a published sheet to its people's shifts again, once a planner has changed those or the
// evening. The planner is shown what that would do, and has to confirm it.
import calls
import codec
import sha256
import time
import ../share/evening { Evening, midnight, Turn }
import ../share/hours { Hours }
import ./access
import ./account
import ./roles { Planner }
import ./rota { Break, Candidate, Rota }
import ./sheets
import ./state { State }

// ## Confirming

// What happens to someone's break. A time is a minute of the day.
pub type Outcome = comes_off | end_of_shift(Int) | placed_at(Int)
pub data Effect { date: time.Date, person_id: Text, name: Text, outcome: Outcome }

// The planner confirms by sending back `digest`, since a month's effects may not fit in a request.
pub data Preview { effects: List<Effect>, digest: Text }

pub fn Preview.new(take effects: List<Effect>) -> Preview {
  Preview { digest: digest_of(effects), effects }
}

// A change that affects nobody needs no confirming, so its digest is empty.
fn digest_of(effects: [Effect]) -> Text {
  if effects.is_empty() { return "" }
  lines = effects.map(effect => match effect.outcome {
    :comes_off => "{effect.date} {effect.person_id} off"
    :end_of_shift(minute) => "{effect.date} {effect.person_id} end {minute}"
    :placed_at(minute) => "{effect.date} {effect.person_id} wave {minute}"
  })

  codec.hex(sha256.sha256(lines.join("\n")))
}

pub fn check_confirmed(effects: [Effect], confirmed: Str) {
  if digest_of(effects) != confirmed {
    fail calls.invalid(
      "This would now change other breaks than those you confirmed. Try again, and check the list."
    )
  }
}

// ## Fitting

// `evening` and `minute` are the day's evening and how much of it has gone by, after the change.
pub fn refit(
  edit db: State,
  planner: Planner,
  date: time.Date,
  evening: Evening,
  minute: Size,
) -> List<Effect> {
  var misfits = List<Break>()
  for (desk_id, _) in access.desks(db, planner) {
    misfits.extend(refit_desk(edit db, planner, date, evening, minute, desk_id))
  }

  // Someone at End of shift who is still on duty only stops fitting when that end changes.
  waiting = misfits.filter(taken => {
    taken.turn is :end_of_shift(_)
      and access.hours_of(db, planner, date, taken.person_id).is_on_duty(evening)
  })

  if not waiting.is_empty() {
    place_afresh(edit db, planner, date, evening, minute, waiting)
  }

  misfits.map(taken => effect_on(db, planner, date, evening, taken.person_id))
}

// Returns the breaks that didn't fit, as they were.
fn refit_desk(
  edit db: State,
  planner: Planner,
  date: time.Date,
  evening: Evening,
  minute: Size,
  desk_id: Str,
) -> List<Break> {
  saved = access.desk_rota(db, planner, date, desk_id)
  var breaks = List<Break>(), misfits = List<Break>()
  for taken in saved.breaks {
    kept = fitted(taken, access.hours_of(db, planner, date, taken.person_id), evening, minute)
    if kept != taken { misfits.push(taken) }
    if kept is some(fitting) { breaks.push(fitting) }
  }

  changed = Rota { ..saved, breaks }
  sheets.check_ends_by_midnight(evening, changed)
  if not misfits.is_empty() { db.put_rota(date, desk_id, changed) }
  misfits
}

// This is none if they come off the sheet, or are to be placed afresh.
fn fitted(taken: Break, hours: Hours, evening: Evening, minute: Size) -> Break? {
  match taken.turn {
    :wave(wave) if evening.start_of(wave) < minute => taken
    _ if not hours.is_on_duty(evening) => none
    :wave(wave) if hours.covers(evening.start_of(wave)) => taken
    :wave(wave) => Break { ..taken, turn: hours.turn_for(evening, wave), moved_from: none }
    :end_of_shift(end) => if hours.end() == end { taken } else { none }
  }
}

fn place_afresh(
  edit db: State,
  planner: Planner,
  date: time.Date,
  evening: Evening,
  minute: Size,
  waiting: [Break],
) {
  asking = sheets.candidates(db, planner, date)
  breaks = Map.of(waiting, taken => (copy taken.person_id, copy taken))
  for candidate in rota.in_turn(waiting.filter_map(taken => copy asking.get(taken.person_id))) {
    taken = breaks.get(candidate.person_id) else never
    desk_id = db.postings.get(taken.person_id) else continue
    saved = access.desk_rota(db, planner, date, desk_id)
    turn = saved.late_turn(candidate.choice, evening.next_wave(minute), candidate.hours, evening)
    if evening.over_at(turn) <= midnight {
      db.put_rota(date, desk_id, saved.with_break(taken.moved_to(turn)))
    }
  }
}

fn effect_on(
  db: State,
  planner: Planner,
  date: time.Date,
  evening: Evening,
  person_id: Str,
) -> Effect {
  turn = access.own_break(db, access.on_behalf_of(planner, person_id), date)?.1.turn
  outcome: Outcome = match turn {
    none => :comes_off
    some(:end_of_shift(minute)) => :end_of_shift(minute)
    some(:wave(wave)) => :placed_at(evening.start_of(wave))
  }

  Effect { date, person_id, name: account.name_of(db, person_id), outcome }
}
