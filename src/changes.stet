// What a planner can do to a break once it's published.
import calls { Seen }
import time
import server/backend { Now }
import ../share/evening { clock, Evening, Turn, Wave }
import ../share/names
import ./access
import ./account
import ./days
import ./due_elsewhere
import ./roles { Planner }
import ./state { fits, State }

// A break as the planner saw it. Another planner may have changed it since.
pub data Slot { date: time.Date, evening: Evening, person_id: Text, turn: Turn }

export mutation move(planner: Planner, edit db: State, now: Now, seen: Seen<Slot>, wave: Wave) {
  desk_id = desk_of(db, planner, now, seen)
  save_moves(edit db, planner, now, seen.value, desk_id, [(seen.value.person_id, wave)])
}

export mutation swap(
  planner: Planner,
  edit db: State,
  now: Now,
  seen: Seen<Slot>,
  other: Seen<Slot>,
) {
  (first, second) = (seen.value, other.value)
  desk_id = desk_of(db, planner, now, seen)
  if desk_of(db, planner, now, other) != desk_id or first.date != second.date {
    fail calls.invalid("Two breaks can only be swapped if they're at one desk on one day.")
  }

  (:wave(first_wave), :wave(second_wave)) = (first.turn, second.turn) else fail calls.invalid(
    "End of shift can't be swapped. Move them to a free place, or take them off the sheet."
  )

  moves = [(first.person_id, second_wave), (second.person_id, first_wave)]
  save_moves(edit db, planner, now, first, desk_id, moves)
}

// Takes someone off the sheet, along with their request. Nobody moves up.
export mutation remove(planner: Planner, edit db: State, now: Now, seen: Seen<Slot>) {
  claim if succeeds and (old db).is_sound() { db.has_sound_breaks() }

  Slot { date, person_id, .. } = seen.value
  desk_id = desk_of(db, planner, now, seen)
  rest = access.desk_rota(db, planner, date, desk_id).without(person_id)
  prove if db.is_sound() { db.can_hold(date, desk_id, rest.breaks) }
  db.put_rota(date, desk_id, rest)

  // They have no break at another desk, so none is left without its request.
  prove every id: Text {
    every taken in db.breaks_at(date, id) { taken.person_id != person_id }
  }

  db.requests.remove((date, person_id))
}

// Returns the break's desk, as long as the break is still as it was seen.
fn desk_of(db: State, planner: Planner, now: Moment, seen: Seen<Slot>) -> Text {
  Slot { date, person_id, .. } = seen.value
  day = days.open_day(db, now, date)
  (desk_id, saved) = access.own_break(db, access.on_behalf_of(planner, person_id), date)
    else fail calls.invalid("That break is no longer on a published sheet.")

  seen.check_unchanged(
    Slot { date, evening: day.evening, person_id, turn: saved.turn },
    message: "That break has changed since you looked. Check the sheet, and try again.",
  )

  desk_id
}

fn save_moves(
  edit db: State,
  planner: Planner,
  now: Moment,
  slot: Slot,
  desk_id: Str,
  moves: [(Text, Wave)],
) {
  claim if succeeds and (old db).is_sound() and db.days.row(slot.date)?.evening == slot.evening {
    db.has_sound_breaks()
  }

  claim if succeeds
      and (old db).has_nobody_due_elsewhere(now)
      and db.days.row(slot.date)?.evening == slot.evening {
    db.has_nobody_due_elsewhere(now)
  }

  claim if succeeds
      and (old db).keeps_to_shifts(now)
      and db.days.row(slot.date)?.evening == slot.evening {
    db.keeps_to_shifts(now)
  }

  turns = Map.of(moves, ((person_id, wave)) => (copy person_id, Turn.wave(wave)))
  changed = access.desk_rota(db, planner, slot.date, desk_id).with_moves(turns)
    else fail calls.invalid("That wave is full. Swap with someone who is in it instead.")

  changed.check_ends_by_midnight(slot.evening)
  check_in_shifts(db, planner, now, slot, moves)
  due_elsewhere.check_new_waves(db, now, slot.date, slot.evening, desk_id, moves)
  prove every taken in changed.breaks {
    db.breaks_at(slot.date, desk_id).has(taken)
      or (taken.turn is :wave(wave) and moves.has((taken.person_id, wave)))
  }

  db.put_rota(slot.date, desk_id, changed)
}

fn check_in_shifts(db: State, planner: Planner, now: Moment, slot: Slot, moves: [(Text, Wave)]) {
  claim if succeeds {
    every (person_id, wave) in moves {
      fits(
        :wave(wave),
        db.hours_of(slot.date, person_id),
        slot.evening,
        db.zone.local(now).minutes_into(slot.date),
      )
    }
  }

  minute = db.zone.local(now).minutes_into(slot.date)
  for (person_id, wave) in moves {
    (name, start) = (account.name_of(db, person_id), slot.evening.start_of(wave))
    hours = access.hours_of(db, planner, slot.date, person_id)
    if not hours.covers(start) {
      fail calls.invalid(
        "{names.isolated(name)} isn't at work at {clock(start)}, when that wave leaves."
      )
    }

    // They're only on the sheet because their wave had left when their shift was changed.
    if start >= minute and not hours.is_on_duty(slot.evening) {
      fail calls.invalid("{name} isn't on duty at sunset, so they can't be given a place.")
    }
  }
}
