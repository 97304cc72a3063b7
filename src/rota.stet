// One desk's breaks on one day, and how they're shared out. Nothing here knows of the store.
import calls
import server/store
import ../share/evening { Evening, midnight, Turn, Wave }
import ../share/hours { Hours }

// How many people may leave a desk together.
pub type Limit = Int where 1 <= it <= 999, "Enter a number from 1 to 999."

// Staff ask for a break at iftar, or offer to go later.
pub type Choice = iftar | later

// `moved_from` is the turn that it had before a planner last moved it.
pub data Break { person_id: Text, turn: Turn, is_late: Bool = false, moved_from: Turn? = none }

pub Break is store.Row {
  version = 2

  fn upgrade(take old: BreakV1) -> Break {
    BreakV1 { person_id, wave, is_late, moved_from } = take old
    Break { person_id, turn: :wave(wave), is_late, moved_from: moved_from.map(it => Turn.wave(it)) }
  }
}

// Before there were shifts, every break was in a wave.
data BreakV1 { person_id: Text, wave: Wave, is_late: Bool = false, moved_from: Wave? = none }

pub BreakV1 is store.Row

// No wave takes more people than the limit, and nobody has two breaks. A Rota that breaks either
// rule can't be made, or loaded.
pub data Rota {
  limit: Limit,
  breaks: List<Break> = [],
  // The limit came from the desk, and wasn't set for this day alone.
  has_usual_limit: Bool = false,
} where keeps_limit(@breaks, @limit) and has_nobody_twice(@breaks)

fn has_nobody_twice(breaks: [Break]) -> Bool {
  Set.of(breaks.map(it => it.person_id)).size == breaks.size
}

fn keeps_limit(breaks: [Break], limit: Int) -> Bool {
  claim if limit >= 0 {
    result == every wave: Wave { breaks.count(it => it.turn == :wave(wave)) <= limit }
  }

  breaks.all(it => it.turn is not :wave(wave) or headcount(breaks, wave) <= limit)
}

fn headcount(breaks: [Break], wave: Wave) -> Int { breaks.count(it => it.turn == :wave(wave)) }

// A desk is never short: at no minute are more people away than its limit.
pub proof fn enough_stay_on_duty(saved: Rota, evening: Evening, minute: Int) {
  claim saved.breaks.count(it => evening.leaves_at(it.turn) <= minute < evening.over_at(it.turn))
    <= saved.limit
}

// ## Every break ends by midnight

pub spec fn ends_by_midnight(evening: Evening, breaks: [Break]) -> Bool {
  every taken in breaks { evening.over_at(taken.turn) <= midnight }
}

pub fn Rota.check_ends_by_midnight(self, evening: Evening) {
  claim succeeds == ends_by_midnight(evening, @breaks)

  if @breaks.any(it => evening.over_at(it.turn) > midnight) {
    fail calls.invalid(
      "The waves would run past midnight. Shorten the break, or let more leave together."
    )
  }
}

// ## Arranging the waves

// Someone's earlier days: the minutes that they waited, their breaks, and how many of those were at
// sunset.
pub data History { waited: Size = 0, breaks: Size = 0, at_sunset: Size = 0 }

pub fn History.add(edit self, minutes: Size) {
  @waited += minutes
  @breaks += 1
  if minutes == 0 { @at_sunset += 1 }
}

// Someone who has asked for a break.
pub data Candidate {
  person_id: Text,
  choice: Choice,
  history: History,
  asked_at: Moment,
  hours: Hours,
}

spec fn deserves_earlier(a: Candidate, b: Candidate) -> Bool {
  if a.choice != b.choice { return a.choice is :iftar }
  if a.history.waited != b.history.waited { return a.history.waited > b.history.waited }
  if a.history.at_sunset != b.history.at_sunset { return a.history.at_sunset < b.history.at_sunset }
  a.asked_at < b.asked_at
}

pub fn in_turn(candidates: [Candidate]) -> List<Candidate> {
  // Nobody is left out, and nobody is behind someone who deserves it less.
  claim is_permutation(result, candidates)
  claim every j in 0..result.size {
    every i in 0..j { not deserves_earlier(result[j], result[i]) }
  }

  candidates.sorted_by(
    it => (it.choice is :later, -it.history.waited, it.history.at_sunset, it.asked_at)
  )
}

// How many of these breaks take a place.
pub spec fn places_taken(breaks: [Break]) -> Int { breaks.count(it => it.turn is :wave(_)) }

// Fills each wave in turn, beginning with `first_wave`. If the next place is too late for someone's
// shift, it goes to whoever follows them.
pub fn arrange(candidates: [Candidate], evening: Evening, limit: Limit, first_wave: Wave) -> Rota {
  spec turns = in_turn(candidates)
  claim result.limit == limit and result.breaks.size == candidates.size
  claim every i in 0..turns.size {
    result.breaks[i].person_id == turns[i].person_id
      and is_given(
        result.breaks[i].turn,
        turns[i].hours,
        evening,
        first_wave + places_taken(result.breaks[..i]) / limit,
      )
  }

  // Nobody waits while an earlier wave has room.
  claim every taken in result.breaks {
    every wave in first_wave..(taken.turn.as_wave() else 0) {
      result.breaks.count(it => it.turn == :wave(wave)) == limit
    }
  }

  var breaks = List<Break>(), placed: Size = 0
  for done, candidate in in_turn(candidates) {
    invariant breaks.size == done and placed == places_taken(breaks)
    invariant every i in 0..done {
      breaks[i].person_id == turns[i].person_id
        and is_given(
          breaks[i].turn,
          turns[i].hours,
          evening,
          first_wave + places_taken(breaks[..i]) / limit,
        )
    }

    invariant every taken in breaks { (taken.turn.as_wave() else 0) <= first_wave + placed / limit }
    invariant every wave: Wave {
      headcount(breaks, wave)
        == if wave < first_wave or wave > first_wave + placed / limit {
          0
        } else if wave < first_wave + placed / limit {
          limit
        } else {
          placed % limit
        }
    }

    turn = candidate.hours.turn_for(evening, first_wave + placed / limit)
    if turn is :wave(_) { placed += 1 }
    breaks.push(Break { person_id: candidate.person_id, turn })
  }

  prove keeps_limit(breaks, limit)  // So Rota's own test of the limit never fails here.
  Rota { limit, breaks }
}

// Whether `turn` is the wave that they're due, or End of shift if that would begin too late.
pub spec fn is_given(turn: Turn, hours: Hours, evening: Evening, due: Int) -> Bool {
  start = evening.start_of(0) + due * evening.break_minutes
  match turn {
    :wave(wave) => wave == due and if hours.end() is some(end) { start < end }
    :end_of_shift(minute) => hours.end() == minute and start >= minute
  }
}

// ## Late requests

// A late request may have a wave that hasn't left and isn't full. An offer goes ahead of nobody.
spec fn Rota.is_open(self, choice: Choice, next_wave: Wave, wave: Wave) -> Bool {
  wave >= next_wave
    and @breaks.count(it => it.turn == :wave(wave)) < @limit
    and (choice is :iftar or every taken in @breaks { (taken.turn.as_wave() else 0) <= wave })
}

pub spec fn Rota.is_first_open(self, choice: Choice, next_wave: Wave, wave: Wave) -> Bool {
  @is_open(choice, next_wave, wave)
    and every earlier in 0..wave { not @is_open(choice, next_wave, earlier) }
}

// The first wave from `next_wave` on that has room. An offer to go later starts from the last wave
// in use, which leaves the earlier free places for those who want iftar.
pub fn Rota.first_open(self, choice: Choice, next_wave: Wave) -> Wave {
  claim @is_first_open(choice, next_wave, result)

  first_open_among(@breaks, @limit, choice, next_wave)
}

fn first_open_among(breaks: [Break], limit: Limit, choice: Choice, next_wave: Wave) -> Wave {
  last_in_use = breaks.map(it => it.turn.as_wave() else 0).max() else 0
  first_tried = if choice is :later { max(next_wave, last_in_use) } else { next_wave }
  var wave: Wave = first_tried
  while headcount(breaks, wave) >= limit { wave += 1 }
  wave
}

// Whether `turn` is the first open wave, or End of shift if that would begin too late.
pub spec fn Rota.is_late_turn(
  self,
  choice: Choice,
  next_wave: Wave,
  hours: Hours,
  evening: Evening,
  turn: Turn,
) -> Bool {
  any wave: Wave {
    @is_first_open(choice, next_wave, wave) and is_given(turn, hours, evening, wave)
  }
}

pub fn Rota.late_turn(
  self,
  choice: Choice,
  next_wave: Wave,
  hours: Hours,
  evening: Evening,
) -> Turn {
  claim @is_late_turn(choice, next_wave, hours, evening, result)

  hours.turn_for(evening, @first_open(choice, next_wave))
}

pub fn Rota.with_break(self, added: Break) -> Rota {
  proved require if added.turn is :wave(wave) { headcount(@breaks, wave) < @limit }
  claim result.limit == @limit and result.has_usual_limit == @has_usual_limit
  claim identical(result.breaks, @breaks + [added])

  breaks = @breaks + [added]
  prove keeps_limit(breaks, @limit)  // So Rota's own test of the limit never fails here.
  Rota { ..self, breaks }
}

// Gives each of these breaks, in order, the turn that a late request by its owner would get. One
// that has no place before midnight is left out.
pub fn Rota.with_late_breaks(
  self,
  late: [(Break, Candidate)],
  next_wave: Wave,
  evening: Evening,
) -> Rota {
  claim result.limit == @limit and result.has_usual_limit == @has_usual_limit
  claim every kept in @breaks { result.breaks.has(kept) }
  claim every added in result.breaks { @breaks.has(added) or is_one_of(added, late, evening) }

  // A Rota tests its rules whenever one is made, which would be slow to do for each of these.
  var breaks = copy @breaks
  for (taken, owner) in late {
    invariant keeps_limit(breaks, @limit)
    invariant every kept in @breaks { breaks.has(kept) }
    invariant every added in breaks { @breaks.has(added) or is_one_of(added, late, evening) }

    wave = first_open_among(breaks, @limit, owner.choice, next_wave)
    turn = owner.hours.turn_for(evening, wave)
    if evening.over_at(turn) <= midnight { breaks.push(taken.moved_to(turn)) }
  }

  Rota { ..self, breaks }
}

spec fn is_one_of(added: Break, late: [(Break, Candidate)], evening: Evening) -> Bool {
  evening.over_at(added.turn) <= midnight and any (taken, owner) in late {
    taken.person_id == added.person_id
      and any wave: Wave { added.turn == owner.hours.turn_for(evening, wave) }
  }
}

// Whether this has the limit and all the breaks of `earlier`, and perhaps more after them.
pub fn Rota.extends(self, earlier: Rota) -> Bool {
  claim if result {
    every i, kept in earlier.breaks { @breaks.get(i) == kept }
  }

  @limit == earlier.limit
    and @has_usual_limit == earlier.has_usual_limit
    and @breaks.size >= earlier.breaks.size
    and @breaks[..earlier.breaks.size] == earlier.breaks
}

// ## A planner's changes

// A draft's own limit for the day. It starts from a constant, which is tested as the program is
// built, so that the Rota's rules needn't be tested here.
pub fn for_draft(limit: Limit) -> Rota { Rota { ..no_breaks, limit } }

const no_breaks = Rota { limit: 1 }

// This is none if a wave would be over the limit.
pub fn with_limit(breaks: [Break], limit: Limit, has_usual_limit: Bool) -> Rota? {
  claim if result is some(changed) { changed.limit == limit and changed.breaks == breaks }
  claim (result is none) == any wave: Wave { breaks.count(it => it.turn == :wave(wave)) > limit }

  if keeps_limit(breaks, limit) { Rota { limit, breaks, has_usual_limit } } else { none }
}

// `moves` has each person's new turn. A swap is two moves, which are made together.
pub fn Rota.with_moves(self, moves: Map<Text, Turn>) -> Rota? {
  claim if result is some(changed) {
    changed.limit == @limit and changed.breaks.size == @breaks.size and every i, before in @breaks {
      changed.breaks[i].person_id == before.person_id
        and changed.breaks[i].turn == (moves.get(before.person_id) else before.turn)
    }
  }

  // The moves are only refused if they would overfill a wave.
  claim (result is none) == any wave: Wave {
    @breaks.count(it => (moves.get(it.person_id) else it.turn) == :wave(wave)) > @limit
  }

  moved = @breaks.map(it => it.moved_to(moves.get(it.person_id) else it.turn))
  with_limit(moved, @limit, @has_usual_limit)
}

fn Break.moved_to(self, turn: Turn) -> Break {
  if turn == @turn { self } else { Break { ..self, turn, moved_from: @turn } }
}

pub fn Rota.without(self, person_id: Str) -> Rota {
  claim result.limit == @limit and result.breaks.size <= @breaks.size
  claim every taken in @breaks { result.breaks.has(taken) == (taken.person_id != person_id) }
  claim every taken in result.breaks { @breaks.has(taken) }

  Rota { ..self, breaks: @breaks.filter(it => it.person_id != person_id) }
}
