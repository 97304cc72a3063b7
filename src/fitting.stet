// Fitting a published sheet to its people's shifts again, once a planner has changed those or the
// evening. It returns whose breaks changed, for the planner to confirm.
import time
import ../share/evening { Evening, midnight, Turn }
import ../share/hours { Hours }
import ./access
import ./account
import ./candidates
import ./confirming { Effect, Outcome }
import ./roles { Planner }
import ./rota { Break, Rota }
import ./state { fits, State }

// `evening` and `minute` are the day's evening and how much of it has gone by, after the change.
pub fn refit(
  edit db: State,
  planner: Planner,
  date: time.Date,
  evening: Evening,
  minute: Size,
) -> List<Effect> {
  claim db.keeps_other_rotas(old db, date)
  claim if succeeds {
    every id: Text { is_undisturbed(db, old db, date, evening, minute, id) }
  }

  claim if succeeds and (old db).has_sound_breaks() {
    every id: Text {
      is_settled(db, date, evening, minute, id)
        and ((db.is_published(date) and db.desks.has(id)) or db.breaks_at(date, id).is_empty())
    }
  }

  // The planner is told of everyone whose break changes.
  claim if succeeds and (old db).has_sound_breaks() {
    every id: Text {
      every taken in (old db).breaks_at(date, id) {
        db.breaks_at(date, id).has(taken)
          or any effect in result { effect.person_id == taken.person_id }
      }
    }
  }

  if not db.is_published(date) { return [] }

  var misfits = List<Break>()
  desks = access.desks(db, planner)
  for done, (desk_id, _) in desks {
    invariant db.keeps_other_rotas(old db, date)
    invariant every id: Text {
      if any i in 0..done { desks[i].0 == id } {
        is_undisturbed(db, old db, date, evening, minute, id)
          and are_listed(misfits, old db, date, evening, minute, id)
          and if (old db).has_sound_breaks() { is_settled(db, date, evening, minute, id) }
      } else {
        identical(db.rotas.row((date, id)), (old db).rotas.row((date, id)))
      }
    }

    misfits.extend(refit_desk(edit db, planner, date, evening, minute, desk_id))
  }

  // Someone at End of shift who is still on duty only stops fitting when that end changes.
  waiting = misfits.filter(taken => {
    taken.turn is :end_of_shift(_)
      and access.hours_of(db, planner, date, taken.person_id).is_on_duty(evening)
  })

  if not waiting.is_empty() {
    place_afresh(edit db, planner, date, evening, minute, waiting)
  }

  misfits.map(taken => effect_on(db, planner, date, evening, taken.person_id))
}

// Returns the breaks that didn't fit, as they were.
fn refit_desk(
  edit db: State,
  planner: Planner,
  date: time.Date,
  evening: Evening,
  minute: Size,
  desk_id: Str,
) -> List<Break> {
  claim db.rotas.differs_only_at(old db.rotas, (date, desk_id))
  claim if succeeds { is_undisturbed(db, old db, date, evening, minute, desk_id) }
  claim if succeeds { are_listed(result, old db, date, evening, minute, desk_id) }
  claim if succeeds and (old db).can_hold(date, desk_id, (old db).breaks_at(date, desk_id)) {
    is_settled(db, date, evening, minute, desk_id)
  }

  saved = access.desk_rota(db, planner, date, desk_id)
  var breaks = List<Break>(), misfits = List<Break>()
  for done, taken in saved.breaks {
    invariant breaks == saved.breaks[..done].filter_map(
      it => fitted(it, db.hours_of(date, it.person_id), evening, minute)
    )
    invariant every earlier in saved.breaks[..done] {
      misfits.has(earlier)
        or fits(earlier.turn, db.hours_of(date, earlier.person_id), evening, minute)
    }

    invariant if misfits.is_empty() { breaks == saved.breaks[..done] }

    kept = fitted(taken, access.hours_of(db, planner, date, taken.person_id), evening, minute)
    if kept != taken { misfits.push(taken) }
    if kept is some(fitting) { breaks.push(fitting) }
  }

  changed = Rota { ..saved, breaks }
  changed.check_ends_by_midnight(evening)
  if not misfits.is_empty() { db.put_rota(date, desk_id, changed) }
  misfits
}

// This is none if they come off the sheet, or are to be placed afresh.
fn fitted(taken: Break, hours: Hours, evening: Evening, minute: Size) -> Break? {
  claim (result == taken) == fits(taken.turn, hours, evening, minute)
  claim if result is some(kept) {
    kept.person_id == taken.person_id
      and fits(kept.turn, hours, evening, minute)
      and evening.over_at(kept.turn) <= evening.over_at(taken.turn)
      and (kept == taken or kept.turn is :end_of_shift(_))
  }

  // Someone on duty never loses a wave outright.
  claim if taken.turn is :wave(_) and hours.is_on_duty(evening) { result is not none }

  match taken.turn {
    :wave(wave) if evening.start_of(wave) < minute => taken
    _ if not hours.is_on_duty(evening) => none
    :wave(wave) if hours.covers(evening.start_of(wave)) => taken
    :wave(wave) => Break { ..taken, turn: hours.turn_for(evening, wave), moved_from: none }
    :end_of_shift(end) => if hours.end() == end { taken } else { none }
  }
}

fn place_afresh(
  edit db: State,
  planner: Planner,
  date: time.Date,
  evening: Evening,
  minute: Size,
  waiting: [Break],
) {
  proved require every taken in waiting { db.hours_of(date, taken.person_id).is_on_duty(evening) }
  claim db.keeps_other_rotas(old db, date)
  claim every id: Text { has_only_gained(db, old db, date, evening, minute, id) }

  asking = candidates.for_day(db, planner, date)
  breaks = Map.of(waiting, taken => (copy taken.person_id, copy taken))
  in_turn = rota.in_turn(waiting.filter_map(taken => copy asking.get(taken.person_id)))
  for (desk_id, _) in access.desks(db, planner) {
    invariant db.keeps_other_rotas(old db, date)
    invariant every id: Text { has_only_gained(db, old db, date, evening, minute, id) }

    here = in_turn.filter(it => db.postings.get(it.person_id) == desk_id)
    late = here.map(it => (breaks.get(it.person_id) else never, copy it))
    saved = access.desk_rota(db, planner, date, desk_id)
    joined = saved.with_late_breaks(late, evening.next_wave(minute), evening)
    prove every added in joined.breaks {
      saved.breaks.has(added) or may_be_added(db, date, evening, minute, desk_id, added)
    }

    if joined != saved { db.put_rota(date, desk_id, joined) }
  }
}

fn effect_on(
  db: State,
  planner: Planner,
  date: time.Date,
  evening: Evening,
  person_id: Str,
) -> Effect {
  turn = access.own_break(db, access.on_behalf_of(planner, person_id), date)?.1.turn
  outcome: Outcome = match turn {
    none => :comes_off
    some(:end_of_shift(minute)) => :end_of_shift(minute)
    some(:wave(wave)) => :placed_at(evening.start_of(wave))
  }

  Effect { date, person_id, name: account.name_of(db, person_id), outcome }
}

// ## What fitting has to achieve

// Each of a desk's breaks fits its owner's shift, ends by midnight and has a request.
spec fn is_settled(
  db: State,
  date: time.Date,
  evening: Evening,
  minute: Size,
  desk_id: Str,
) -> Bool {
  breaks = db.breaks_at(date, desk_id)
  db.all_fit(date, evening, minute, breaks)
    and rota.ends_by_midnight(evening, breaks)
    and every taken in breaks { db.requests.has((date, taken.person_id)) }
}

// The desk has the limit that it had and every break that still fits, and rule 10 isn't broken
// anew.
pub spec fn is_undisturbed(
  db: State,
  before: State,
  date: time.Date,
  evening: Evening,
  minute: Size,
  desk_id: Str,
) -> Bool {
  db.rota_at(date, desk_id)?.limit == before.rota_at(date, desk_id)?.limit
    and db.rota_at(date, desk_id)?.has_usual_limit == before.rota_at(date, desk_id)?.has_usual_limit
    and (every taken in before.breaks_at(date, desk_id) {
      if fits(taken.turn, before.hours_of(date, taken.person_id), evening, minute) {
        db.breaks_at(date, desk_id).has(taken)
      }
    })
    and if before.desk_has_nobody_due_elsewhere(date, evening, minute, desk_id) {
      db.desk_has_nobody_due_elsewhere(date, evening, minute, desk_id)
    }
}

// Whether `misfits` has each of the desk's breaks that doesn't fit.
spec fn are_listed(
  misfits: [Break],
  db: State,
  date: time.Date,
  evening: Evening,
  minute: Size,
  desk_id: Str,
) -> Bool {
  every taken in db.breaks_at(date, desk_id) {
    misfits.has(taken) or fits(taken.turn, db.hours_of(date, taken.person_id), evening, minute)
  }
}

spec fn may_be_added(
  db: State,
  date: time.Date,
  evening: Evening,
  minute: Size,
  desk_id: Str,
  added: Break,
) -> Bool {
  fits(added.turn, db.hours_of(date, added.person_id), evening, minute)
    and evening.over_at(added.turn) <= midnight
    and db.requests.has((date, added.person_id))
    and db.desks.has(desk_id)
    and db.postings.row(added.person_id) == desk_id
}

// The desk has its limit and its breaks, and any new one is sound and for someone who works there.
spec fn has_only_gained(
  db: State,
  before: State,
  date: time.Date,
  evening: Evening,
  minute: Size,
  desk_id: Str,
) -> Bool {
  db.rota_at(date, desk_id)?.limit == before.rota_at(date, desk_id)?.limit
    and db.rota_at(date, desk_id)?.has_usual_limit == before.rota_at(date, desk_id)?.has_usual_limit
    and (every taken in before.breaks_at(date, desk_id) { db.breaks_at(date, desk_id).has(taken) })
    and every taken in db.breaks_at(date, desk_id) {
      before.breaks_at(date, desk_id).has(taken)
        or may_be_added(db, date, evening, minute, desk_id, taken)
    }
}
