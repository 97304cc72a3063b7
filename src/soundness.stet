// How the saved rows agree with one another, which the rest of the server takes for granted.
part of state

// ## Reading private rows in a claim

pub spec fn State.breaks_at(self, date: time.Date, desk_id: Str) -> [Break] {
  stored = @rotas.row((date, desk_id)) else return []
  saved = stored.read(private_rows.read_as(planners)) else return []
  saved.breaks
}

pub spec fn State.rota_at(self, date: time.Date, desk_id: Str) -> Rota? {
  @read_rota(private_rows.read_as(planners), date, desk_id)
}

// The day's own limit for a desk, or else the desk's usual one.
pub spec fn State.limit_at(self, date: time.Date, desk_id: Str) -> Limit? {
  stored = @rotas.row((date, desk_id)) else return @desks.row(desk_id)?.usual_limit
  stored.read(private_rows.read_as(planners))?.limit
}

pub spec fn State.request_of(self, date: time.Date, person_id: Str) -> Request? {
  stored = try @requests.row((date, person_id))
  stored.read(private_rows.read_as(person_id))
}

pub spec fn State.hours_of(self, date: time.Date, person_id: Str) -> Hours {
  stored = @roster.row((date, person_id)) else return :unset
  stored.read(private_rows.read_as(person_id)) else :unset
}

// ## The rows agree

pub spec fn State.is_sound(self) -> Bool {
  @has_sound_breaks() and @has_sound_requests() and @has_sound_postings() and @has_sound_roster()
}

pub spec fn State.has_sound_breaks(self) -> Bool {
  every key: (time.Date, Text) { @can_hold(key.0, key.1, @breaks_at(key.0, key.1)) }
}

// Each break is on a published day, at a desk that exists, has a request, and ends by midnight.
pub spec fn State.can_hold(self, date: time.Date, desk_id: Str, breaks: [Break]) -> Bool {
  every taken in breaks {
    @days.row(date) is some(day)
      and day.is_published
      and @desks.has(desk_id)
      and @requests.has((date, taken.person_id))
      and day.evening.over_at(taken.turn) <= midnight
  }
}

// Every request is for a day that exists, and belongs to the person that it's saved under.
pub spec fn State.has_sound_requests(self) -> Bool {
  every key: (time.Date, Text) {
    if @requests.row(key) is some(stored) { stored.owner == key.1 and @days.has(key.0) }
  }
}

// The same goes for every entry in the roster.
pub spec fn State.has_sound_roster(self) -> Bool {
  every key: (time.Date, Text) {
    if @roster.row(key) is some(stored) { stored.owner == key.1 and @days.has(key.0) }
  }
}

pub spec fn State.has_sound_postings(self) -> Bool {
  every person_id: Text {
    if @postings.row(person_id) is some(desk_id) { @desks.has(desk_id) }
  }
}

pub proof fn new_state_is_sound() { claim State {}.is_sound() }

// ## Nobody is due at another desk

// Rule 10 of NOTES.md, which due_elsewhere.stet checks. A break counts toward the limit of the desk
// that it was published at. If its owner had moved before taking it, their new desk could be left
// short.
pub spec fn State.has_nobody_due_elsewhere(self, now: Moment) -> Bool {
  every key: (time.Date, Text) {
    if @days.row(key.0) is some(day) {
      @desk_has_nobody_due_elsewhere(
        key.0,
        day.evening,
        @zone.local(now).minutes_into(key.0),
        key.1,
      )
    }
  }
}

// The same, for one desk's breaks once `minute` of their day has gone by.
pub spec fn State.desk_has_nobody_due_elsewhere(
  self,
  date: time.Date,
  evening: Evening,
  minute: Int,
  desk_id: Str,
) -> Bool {
  every taken in @breaks_at(date, desk_id) {
    not is_due_elsewhere(@postings.row(taken.person_id), desk_id, taken.turn, evening, minute)
  }
}

// Whether a break at `desk_id` isn't over yet, though its owner works at another desk.
pub spec fn is_due_elsewhere(
  works_at: Text?,
  desk_id: Str,
  turn: Turn,
  evening: Evening,
  minute: Int,
) -> Bool {
  works_at is some(current) and current != desk_id and minute < evening.over_at(turn)
}

// ## Breaks keep to shifts

// Rule 12 of NOTES.md. Nor has anyone a break still to come, or End of shift, unless they're on
// duty.
pub spec fn State.keeps_to_shifts(self, now: Moment) -> Bool {
  every key: (time.Date, Text) {
    if @days.row(key.0) is some(day) {
      @all_fit(key.0, day.evening, @zone.local(now).minutes_into(key.0), @breaks_at(key.0, key.1))
    }
  }
}

pub spec fn State.all_fit(
  self,
  date: time.Date,
  evening: Evening,
  minute: Int,
  breaks: [Break],
) -> Bool {
  every taken in breaks {
    fits(taken.turn, @hours_of(date, taken.person_id), evening, minute)
  }
}

// A wave has left or begins in their shift, and End of shift is when their shift really ends.
pub spec fn fits(turn: Turn, hours: Hours, evening: Evening, minute: Int) -> Bool {
  match turn {
    :wave(wave) => evening.start_of(wave) < minute
      or (hours.is_on_duty(evening) and hours.covers(evening.start_of(wave)))
    :end_of_shift(end) => hours.is_on_duty(evening) and hours.end() == end
  }
}

// ## What `State.invariants` checks

fn State.all_breaks_at(
  self,
  reader: Reader,
  key: (time.Date, Text),
  rule: fn(Break) -> Bool,
) -> Bool {
  stored = @rotas.get(key) else return true
  stored.read(reader) is some(saved) and saved.breaks.all(rule)
}

// Tests the breaks of each rota that has changed, and all those of each day that has.
fn State.breaks_suit_days(
  self,
  before: State,
  reader: Reader,
  rule: fn(Day, Break) -> Bool,
) -> Bool {
  in_changed_rotas = @rotas.all_changes(before.rotas, (key, _, _) => {
    found = @days.get(key.0)
    @all_breaks_at(reader, key, taken => found is some(day) and rule(day, taken))
  })

  in_changed_rotas and @days.all_changes(before.days, (date, _, found) => {
    @rotas.keys_in(:under(date)).all(key => {
      @all_breaks_at(reader, key, taken => found is some(day) and rule(day, taken))
    })
  })
}

fn State.breaks_have_requests(self, before: State, reader: Reader) -> Bool {
  in_changed_rotas = @rotas.all_changes(before.rotas, (key, _, _) => {
    @all_breaks_at(reader, key, taken => @requests.has((key.0, taken.person_id)))
  })

  in_changed_rotas and @requests.all_changes(before.requests, (key, _, request) => {
    request is not none or @rotas.count_by(it => it.person, key) == 0
  })
}

fn State.breaks_have_desks(self, before: State, reader: Reader) -> Bool {
  in_changed_rotas = @rotas.all_changes(before.rotas, (key, _, _) => {
    @desks.has(key.1) or @all_breaks_at(reader, key, _ => false)
  })

  in_changed_rotas and @desks.all_changes(before.desks, (id, _, desk) => {
    desk is not none
      or @days.all().keys().all(date => @all_breaks_at(reader, (date, id), _ => false))
  })
}

fn State.postings_have_desks(self, before: State) -> Bool {
  @postings.all_new_values(before.postings, desk_id => desk_id, desk_id => @desks.has(desk_id))
    and @desks.all_changes(before.desks, (id, _, desk) => {
      desk is not none or @postings.count_by(it => it.desk, id) == 0
    })
}

fn State.requests_have_days(self, before: State) -> Bool {
  @requests.all_changes(before.requests, (key, _, request) => request is none or @days.has(key.0))
    and @days.all_changes(before.days, (date, _, day) => {
      day is not none or @requests.count_under(date) == 0
    })
}

fn State.roster_has_days(self, before: State) -> Bool {
  @roster.all_changes(before.roster, (key, _, entry) => entry is none or @days.has(key.0))
    and @days.all_changes(before.days, (date, _, day) => {
      day is not none or @roster.count_under(date) == 0
    })
}

// A private row can be read by its owner, whatever its key says.
fn State.has_right_owners(self, before: State) -> Bool {
  @rotas.all_new_values(before.rotas, stored => stored.owner, owner => owner == planners)
    and @requests.all_changes(before.requests, (key, _, request) => {
      request is none or request?.owner == key.1
    })
    and @roster.all_changes(
      before.roster,
      (key, _, entry) => entry is none or entry?.owner == key.1,
    )
}
