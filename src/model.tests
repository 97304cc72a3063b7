// Runs generated actions on the server, and on a plain model that's written from NOTES.md and
// README.md, and shares none of the server's logic. After each one, both have to give the same
// answer and the same sheets.
import calls { Edit, Seen }
import server/scenarios { kill, start, TestClient, wait }
import ../share/evening { clock, evening_at }
import ../share/hotel_clock { Zone }
import ../share/hours { Hours, shift }
import ./changes { Slot }
import ./day_settings
import ./desk_requests
import ./helpers { Hotel, invited, march, open_hotel }
import ./main { play }
import ./people
import ./requests
import ./roster { RosterChange }
import ./rota { Choice, Limit }
import ./waiting

type Person = ann | bo | cy | di
type Desk = spa | kitchen
type DayOfMarch = Int where 1 <= it <= 3
type EarlyWave = Int where 0 <= it <= 4
type SmallLimit = Int where 1 <= it <= 3
type Sunset = Int where 16 * 60 <= it < 20 * 60
type Length = Int where 5 <= it <= 40
type FewMinutes = Int where 1 <= it <= 40

table Timing | sunset: Int  | length: Int {
  usual      | 18 * 60 + 20 | 20
  late       | 18 * 60 + 45 | 20
  short      | 18 * 60 + 20 | 7
  long       | 18 * 60      | 120
}

table Start     | minute: Int {
  morning       | 10 * 60
  early_evening | 18 * 60 + 20
  evening       | 18 * 60 + 30
}

// A shift mostly ends while the waves are leaving, at a multiple of 5 minutes after 18:00.
type FiveMinutes = Int where 1 <= it <= 24
type Entry = clear | off | day_shift(FiveMinutes) | night_shift(Start) | until_midnight

table Entry.span(self) -> (Int, Int)? {
  :clear              => none
  :off                => (0, 0)
  :day_shift(count)   => (9 * 60, 18 * 60 + 5 * count)
  :night_shift(start) => (start.minute, 26 * 60)
  :until_midnight     => (12 * 60, 24 * 60)
}

type People = Set<Person>

// From 13:00, a long pause ends just after sunset, and a second one just after midnight.
table Pause | minutes: Int {
  short     | 20
  long      | 335
}

type Action =
  | ask(DayOfMarch, Person, Choice?)  // entered by the planner
  | cy_asks(DayOfMarch, Choice?)
  | cy_withdraws(DayOfMarch, DayOfMarch)  // from the first day to the second
  | publish(DayOfMarch)
  | take_back(DayOfMarch)
  | move(DayOfMarch, Person, EarlyWave)
  | swap(DayOfMarch, Person, Person)
  | take_off(DayOfMarch, Person)
  | set_limit(DayOfMarch, Desk, SmallLimit)
  | set_usual_limit(Desk, SmallLimit)
  | set_evening(DayOfMarch, Timing)
  | set_sunset(DayOfMarch, Sunset)
  | set_length(DayOfMarch, Length)
  | set_hours(DayOfMarch, DayOfMarch, People, Entry)  // from the first day to the second
  | set_desk(Person, Desk?)
  | set_zone(Zone)
  | pause(Pause)
  | wait(FewMinutes)
  | restart

// ## The model

data Refused { words: Text = "" }  // what the refusal has to include
data Request { person: Person, choice: Choice }
data Break { person: Person, desk: Desk, wave: Int? }  // End of shift has no wave.

data Day {
  sunset: Int,
  length: Int = 20,
  is_published: Bool = false,
  has_begun: Bool = false,
  own_limits: List<Int?> = [none, none],        // by desk, as set for this day alone
  published_limits: List<Int?> = [none, none],  // by desk, for those that are on the sheet
  requests: List<Request> = [],                 // in the order that they were made
  breaks: List<Break> = [],
  shifts: List<(Int, Int)?> = [none, none, none, none],  // by person, and empty if they're off
  // when each break ends that had begun at a correction, as a `utc_minute`
  returns: List<Int> = [],
}

data Model {
  days: List<Day>,
  desks: Map<Person, Desk> = Map(),
  usual_limits: List<Int> = [1, 2],  // by desk
  utc_minute: Int = 9 * 60,          // since 1 March began
  hours_ahead: Int = 4,
}

fn refuse_if(condition: Bool) {
  if condition { fail Refused {} }
}

fn Day.start(self, wave: Int) -> Int { @sunset + wave * @length }

fn Day.shift_end(self, person: Person) -> Int? { @shifts[Int(person)]?.1 }

fn Day.is_at_work(self, person: Person, minute: Int) -> Bool {
  (start, end) = @shifts[Int(person)] else return true
  start <= minute < end
}

fn Day.leaves(self, taken: Break) -> Int {
  if taken.wave is some(wave) { @start(wave) } else { @shift_end(taken.person) else never }
}

fn Day.ends(self, taken: Break) -> Int {
  @leaves(taken) + if taken.wave is none { 0 } else { @length }
}

// As in "ann 18:20" or "cy ends 19:00".
fn Day.time_of(self, person: Person) -> Text {
  taken = @breaks.first_where(it => it.person == person) else return "{person.name} off"
  "{person.name} {if taken.wave is none { "ends " } else { "" }}{clock(@leaves(taken))}"
}

fn Model.limit(self, day: Day, desk: Desk) -> Int {
  day.published_limits[Int(desk)] else day.own_limits[Int(desk)] else @usual_limits[Int(desk)]
}

fn Model.fix_limit(self, edit day: Day, desk: Desk) {
  day.published_limits[Int(desk)] = @limit(day, desk)
}

fn Model.free_places(self, day: Day, desk: Desk, wave: Int) -> Int {
  @limit(day, desk) - day.breaks.count(it => it.desk == desk and it.wave == wave)
}

fn Day.break_of(self, person: Person) -> Break {
  @breaks.first_where(it => it.person == person) else fail Refused {}
}

// The hotel's clock, in minutes since that day began.
fn Model.minute(self, number: Int) -> Int { @utc_minute + (@hours_ahead - (number - 1) * 24) * 60 }

fn Model.waits(self, person: Person, before: Int) -> List<Int> {
  @days[..before - 1].flat_map(
    day => day.breaks.filter(it => it.person == person).map(it => day.leaves(it) - day.sunset)
  )
}

// Gives someone the first free place that hasn't left, from `first_wave` on, or End of shift.
fn Model.place(self, edit day: Day, number: Int, person: Person, first_wave: Int) {
  desk = @desks.get(person) else return

  // A draft that was never published stays as midnight left it.
  now = min(@minute(number), 24 * 60)
  var wave = first_wave
  while day.start(wave) < now or @free_places(day, desk, wave) == 0 { wave += 1 }
  is_in_time = day.is_at_work(person, day.start(wave))
  day.breaks.push(Break { person, desk, wave: if is_in_time { wave } else { none } })
}

fn Model.place_late(self, edit day: Day, number: Int, request: Request) {
  desk = @desks.get(request.person) else return
  last_wave = day.breaks.filter(it => it.desk == desk).filter_map(it => it.wave).max() else 0
  @place(edit day, number, request.person, if request.choice is :later { last_wave } else { 0 })
  if day.breaks.all(it => day.ends(it) <= 24 * 60) { @fix_limit(edit day, desk) }
}

fn Model.in_turn(self, number: Int) -> List<Request> {
  @days[number - 1].requests.sorted_by(request => {
    waits = @waits(request.person, number)
    (request.choice is :later, -waits.sum(), waits.count(it => it == 0))
  })
}

// Whoever isn't on duty comes off, and a wave that's too late becomes End of shift.
fn Day.refit(edit self, is_left_alone: fn(Break) -> Bool) {
  before = copy self
  @breaks.retain(it => is_left_alone(it) or before.is_at_work(it.person, before.sunset))
  for edit taken in @breaks {
    if not is_left_alone(taken) and not before.is_at_work(taken.person, before.leaves(taken)) {
      taken.wave = none
    }
  }
}

fn Model.set_hours(self, edit day: Day, number: Int, people: People, entry: Entry) {
  before = copy day
  for person in people { day.shifts[Int(person)] = entry.span() }
  afresh = Person.all.filter(person => {
    day.breaks.any(it => it.person == person and it.wave is none)
      and day.is_at_work(person, day.sunset)
      and day.shift_end(person) != before.shift_end(person)
  })

  day.breaks.retain(it => not afresh.has(it.person))
  day.refit(it => it.wave is some(wave) and before.start(wave) < @minute(number))
  for request in @in_turn(number) {
    if afresh.has(request.person) { @place_late(edit day, number, request) }
    if day.breaks.last() is some(last) and day.ends(last) > 24 * 60 { _ = day.breaks.pop() }
  }
}

fn Day.set_evening(edit self, sunset: Int, length: Int) {
  refuse_if(@has_begun and length != @length)
  if (sunset, length) == (@sunset, @length) { return }
  (@sunset, @length) = (sunset, length)
  @refit(_ => false)
}

// The day as it's published, or as it would be.
fn Model.sheet(self, number: Int) -> Day {
  var day = @days[number - 1]
  if day.is_published { return day }
  for request in @in_turn(number) {
    if day.is_at_work(request.person, day.sunset) { @place(edit day, number, request.person, 0) }
  }

  day
}

fn Model.ask(self, edit day: Day, number: Int, person: Person, wish: Choice?) {
  refuse_if(not @desks.has(person))
  refuse_if(day.breaks.any(it => it.person == person))
  choice = wish else return day.requests.retain(it => it.person != person)
  if day.requests.find_where(it => it.person == person) is some(at) {
    day.requests[at].choice = choice
  } else {
    day.requests.push(Request { person, choice })
  }

  if day.is_published {
    refuse_if(not day.is_at_work(person, day.sunset))
    refuse_if(day.shift_end(person) is some(end) and end <= @minute(number))
    @place_late(edit day, number, Request { person, choice })
  }
}

// Only a planner changes a published break, so its request stays.
fn Day.withdraw(edit self, person: Person) {
  if @breaks.all(it => it.person != person) { @requests.retain(it => it.person != person) }
}

fn Day.move(edit self, person: Person, wave: Int, now: Int) {
  _ = @break_of(person)
  refuse_if(not @is_at_work(person, @start(wave)))
  refuse_if(@start(wave) >= now and not @is_at_work(person, @sunset))
  for edit taken in @breaks {
    if taken.person == person { taken.wave = wave }
  }
}

// Whatever the change, it's refused if the day is over, a wave is too full, or one passes midnight.
fn Model.with_day(self, number: Int, change: fn(edit Day) fails Refused) -> Model {
  refuse_if(@minute(number) >= 24 * 60)
  var next = self
  edit day = next.days[number - 1]
  change(edit day)
  for taken in day.breaks {
    refuse_if(taken.wave is some(wave) and @free_places(day, taken.desk, wave) < 0)
    refuse_if(day.ends(taken) > 24 * 60)
  }

  next
}

// Whatever moves a published sunset in real time, it's refused if that would then have gone, or if
// anyone who had left would still be away.
fn Model.check_correction(self, edit next: Model, number: Int) {
  day = @days[number - 1]
  edit corrected = next.days[number - 1]
  (now, new_now) = (@minute(number), @minute(number) + (next.hours_ahead - @hours_ahead) * 60)
  if not day.is_published or now >= 24 * 60 or corrected.sunset - new_now == day.sunset - now {
    return
  }

  for taken in day.breaks {
    if taken.wave is some(wave) and day.start(wave) <= now {
      corrected.returns.push(@utc_minute + day.start(wave + 1) - now)
    }
  }

  var earliest = new_now
  while corrected.returns.any(it => it > @utc_minute + earliest - new_now) { earliest += 1 }
  if corrected.sunset < earliest {
    fail Refused { words: if earliest < 20 * 60 { "before {clock(earliest)}" } else { "too late" } }
  }
}

// Whatever the action, it's refused if it leaves a break to be taken at someone's old desk.
fn Model.after(self, action: Action) -> Model {
  var next = @with_action(action)
  for number in 1..=3 {
    @check_correction(edit next, number)
    if next.days[number - 1].is_published and next.minute(number) >= next.days[number - 1].sunset {
      next.days[number - 1].has_begun = true
    }
  }

  for index, day in next.days {
    for taken in day.breaks {
      has_left_desk = (next.desks.get(taken.person) else taken.desk) != taken.desk
      refuse_if(has_left_desk and next.minute(index + 1) < day.ends(taken))
    }
  }

  next
}

fn Model.with_action(self, action: Action) -> Model {
  match action {
    :ask(number, person, wish) => @with_day(number, day => @ask(edit day, number, person, wish))
    :cy_asks(number, wish) => @with_day(number, day => {
      refuse_if(day.is_published and wish is not none and @minute(number) - day.sunset > 60)
      @ask(edit day, number, :cy, wish)
    })
    :cy_withdraws(first, last) => {
      refuse_if(last < first or not @desks.has(:cy))
      var next = self
      for number in first..=last { next = next.with_day(number, day => day.withdraw(:cy)) }
      next
    }
    :publish(number) => @with_day(number, day => {
      refuse_if(day.is_published)
      day = Day { ..@sheet(number), is_published: true }
      for _, desk in @desks { @fix_limit(edit day, desk) }
    })
    :take_back(number) => @with_day(number, day => {
      refuse_if(day.has_begun)
      day = Day { ..day, is_published: false, published_limits: [none, none], breaks: [] }
    })
    :move(number, person, wave) => @with_day(number, day => day.move(person, wave, @minute(number)))
    :swap(number, person, other) => @with_day(number, day => {
      (first, second) = (day.break_of(person), day.break_of(other))
      refuse_if(first.desk != second.desk)
      day.move(person, second.wave else fail Refused {}, @minute(number))
      day.move(other, first.wave else fail Refused {}, @minute(number))
    })
    :take_off(number, person) => @with_day(number, day => {
      _ = day.break_of(person)
      day.breaks.retain(it => it.person != person)
      day.requests.retain(it => it.person != person)
    })
    :set_limit(number, desk, limit) => @with_day(number, day => {
      day.own_limits[Int(desk)] = if limit == @usual_limits[Int(desk)] { none } else { limit }
      if day.is_published { day.published_limits[Int(desk)] = limit }
    })
    :set_usual_limit(desk, limit) => {
      var next = self
      next.usual_limits[Int(desk)] = limit
      next
    }
    :set_evening(number, timing) =>
      @with_day(number, day => day.set_evening(timing.sunset, timing.length))
    :set_sunset(number, sunset) => @with_day(number, day => day.set_evening(sunset, day.length))
    :set_length(number, length) => @with_day(number, day => day.set_evening(day.sunset, length))
    :set_hours(first, last, people, entry) => {
      refuse_if(last < first or people.is_empty())
      var next = self
      for number in first..=last {
        so_far = copy next
        next = so_far.with_day(number, day => so_far.set_hours(edit day, number, people, entry))
      }

      next
    }
    :set_desk(person, desk) => @with_desk(person, desk)
    :set_zone(zone) => {
      var next = Model { ..self, hours_ahead: if zone is :gulf { 4 } else { 3 } }
      refuse_if(next.minute(1) / (24 * 60) < @minute(1) / (24 * 60))
      is_changed = next.hours_ahead != @hours_ahead
      for index, edit day in next.days {
        if is_changed and @minute(index + 1) < 24 * 60 { day.refit(_ => false) }
      }

      next
    }
    :pause(pause) => Model { ..self, utc_minute: @utc_minute + pause.minutes }
    :wait(minutes) => Model { ..self, utc_minute: @utc_minute + minutes }
    :restart => self
  }
}

// Whether this is an offer to go later by someone who would get a place by asking for iftar.
fn Model.could_ask_instead(self, action: Action) -> Bool {
  instead: Action = match action {
    :ask(number, person, some(:later)) => :ask(number, person, :iftar)
    :cy_asks(number, some(:later)) => :cy_asks(number, :iftar)
    else => return false
  }

  _ = @after(instead) catch _ { return false }
  true
}

// Whose published time isn't what it was, other than by moving with its wave.
fn Model.changes_to(self, next: Model) -> Text {
  var lines = List<Text>()
  for index, day in @days {
    after = next.days[index]
    for taken in day.breaks {
      is_same = after.breaks.has(taken)
        and (taken.wave is not none or after.leaves(taken) == day.leaves(taken))
      if not is_same { lines.push(after.time_of(taken.person)) }
    }
  }

  lines.sorted().join(", ")
}

fn Model.with_desk(self, person: Person, new_desk: Desk?) -> Model {
  var next = self
  _ = next.desks.swap_remove(person)
  if new_desk is some(desk) { next.desks[person] = desk }
  next
}

// ## The server

// Only Cy has an account.
data Real { hotel: Hotel, cy: TestClient, person_ids: List<Text> }

fn Real.id(self, person: Person) -> Text { @person_ids[Int(person)] }

fn Real.desk_id(self, desk: Desk) -> Text {
  if desk is :spa { @hotel.spa } else { @hotel.kitchen }
}

// Unlike `Hotel.slot`, this makes one up for someone who has no break.
fn Real.slot(self, day: Int, person: Person) -> Seen<Slot> {
  sheet = @hotel.sheet(day)
  places = sheet.desks.flat_map(desk => desk.places)
  turn = places.first_where(place => place.name == person.name)?.turn else :wave(0)
  Seen.of(Slot { date: sheet.date, evening: sheet.evening, person_id: @id(person), turn })
}

fn Real.set_evening(self, day: Int, sunset: Int, length: Int) -> Text {
  @hotel.set_evening_and_confirm(clock(sunset), length, day)
}

fn Real.set_hours(self, first: Int, last: Int, people: People, entry: Entry) -> Text {
  hours: Hours = match entry.span() {
    none => :unset
    some((0, 0)) => :off
    some((start, end)) => shift(clock(start), clock(end))
  }

  @hotel.set_roster_and_confirm(RosterChange {
    person_ids: Person.all.filter(person => people.has(person)).map(person => @id(person)),
    first_date: march(first),
    last_date: march(last),
    weekdays: [1, 2, 3],
    hours,
  })
}

fn Real.withdraw(self, model: Model, first: Int, last: Int) {
  answer = @cy.send(Server.requests.withdraw_run(march(first), march(last)))
  asked = [1, 2, 3].filter(number => {
    first <= number <= last and model.days[number - 1].requests.any(it => it.person == :cy)
  })

  kept = asked.filter(number => model.days[number - 1].breaks.any(it => it.person == :cy))
  expect answer.count == asked.size - kept.size and answer.kept == kept.map(march)
}

// Returns what the planner was shown and confirmed, if the action has a preview.
fn Real.run(self, model: Model, action: Action) -> Text? {
  planner = @hotel.planner
  match action {
    :ask(day, person, wish) => planner.send(Server.desk_requests.ask(march(day), @id(person), wish))
    :cy_asks(day, wish) => @cy.send(Server.requests.ask(march(day), wish))
    :cy_withdraws(first, last) => @withdraw(model, first, last)
    :publish(day) => @hotel.publish(day)
    :take_back(day) => @hotel.take_back(day)
    :move(day, person, wave) => planner.send(Server.changes.move(@slot(day, person), wave))
    :swap(day, person, other) =>
      planner.send(Server.changes.swap(@slot(day, person), @slot(day, other)))
    :take_off(day, person) => planner.send(Server.changes.remove(@slot(day, person)))
    :set_limit(day, desk, limit) => {
      change = Edit<Limit>.of(model.limit(model.days[day - 1], desk), limit)
      _ = planner.send(Server.day_settings.set_limit(march(day), @desk_id(desk), change))
    }
    :set_usual_limit(desk, limit) => @hotel.set_usual_limit(@desk_id(desk), limit)
    :set_evening(day, timing) => return @set_evening(day, timing.sunset, timing.length)
    :set_sunset(day, sunset) => return @set_evening(day, sunset, model.days[day - 1].length)
    :set_length(day, length) => return @set_evening(day, model.days[day - 1].sunset, length)
    :set_hours(first, last, people, entry) => return @set_hours(first, last, people, entry)
    :set_desk(person, desk) =>
      planner.send(Server.people.set_desk(@id(person), desk.map(it => @desk_id(it))))
    :set_zone(zone) => return @hotel.set_zone_and_confirm(zone)
    :pause(pause) => wait(1m * pause.minutes)
    :wait(minutes) => wait(1m * minutes)
    :restart => {
      kill()
      start([])
    }
  }

  none
}

fn Real.compare(self, model: Model) {
  for number in 1..=3 {
    (shown, day) = (@hotel.sheet(number), model.sheet(number))
    expect shown.is_published == day.is_published
    places = shown.desks.flat_map(desk => desk.places.map(place => {
      "{place.name} {desk.name.lower_ascii()} {desk.limit} {shown.evening.leaves_at(place.turn)} {place.turn is :wave(_)} {place.waited}"
    }))

    expected = day.breaks.map(taken => {
      Break { person, desk, wave } = taken
      waited = model.waits(person, number).sum()
      "{person.name} {desk.name} {model.limit(day, desk)} {day.leaves(taken)} {wave is not none} {waited}"
    })

    expect places.sorted() == expected.sorted()

    // Whoever asked and has no break is listed apart at their desk, in one list or the other.
    listed = shown.desks.flat_map(desk => {
      desk.off_duty.map(it => "{it.name} {desk.name.lower_ascii()} false")
        + desk.unplaced.map(it => "{it.name} {desk.name.lower_ascii()} true")
    })

    apart = day.requests.map(it => it.person).filter_map(person => {
      if day.breaks.any(it => it.person == person) { return none }
      "{person.name} {(try model.desks.get(person)).name} {day.is_at_work(person, day.sunset)}"
    })

    expect listed.sorted() == apart.sorted()
  }

  tallies = @hotel.planner.send(Server.waiting.tallies()).map(it => "{it.name} {it.history.waited}")
  expect tallies.sorted()
    == model.desks.map((person, _) => "{person.name} {model.waits(person, 4).sum()}").sorted()
}

// ## Running both

// Ann, Bo and Cy are at the spa and Di is in the kitchen. The first sheet is out, without Cy.
fn opening() -> List<Action> {
  var actions =
    Person.all.map(person => Action.set_desk(person, if person is :di { :kitchen } else { :spa }))
  for day in 1..=3 {
    for person in Person.all {
      if day > 1 or person is not :cy { actions.push(:ask(day, person, :iftar)) }
    }
  }

  actions.push(:publish(1))
  actions
}

fn Real.step(self, edit model: Model, action: Action) {
  wait(10ms)  // so that no two requests are made at the same moment
  next = model.after(action) catch refused {
    expect @run(model, action) fails e
      and e.kind is :invalid | :forbidden
      and e.message.contains(refused.words)
      and e.message.contains("iftar would get a place") == model.could_ask_instead(action)
    return
  }

  if @run(model, action) is some(confirmed) { expect confirmed == model.changes_to(next) }
  model = next
}

fn compare_after_each(actions: [Action], lead_in: [Action] = []) {
  play(() => {
    hotel = open_hotel()
    (cy, cy_id) = invited("cy")
    person_ids = Person.all.map(person => {
      if person is :cy { return copy cy_id }
      hotel.planner.send(Server.people.add_without_account(person.name, none))
    })

    real = Real { hotel, cy, person_ids }
    var model = Model { days: [20, 21, 22].map(minute => Day { sunset: 18 * 60 + minute }) }
    for action in opening() + lead_in { real.step(edit model, action) }
    for action in actions {
      real.step(edit model, action)
      real.compare(model)
    }
  })
}

type Actions = List<Action> where it.size <= 30

test "the server agrees with a plain model" (actions: Actions) with scenarios {
  set_time_limit(5m)
  compare_after_each(actions)
}

// A limit only goes wrong after several steps at one desk on one day, which the test above seldom
// draws.
type LimitStep = publish | take_back | set_own(SmallLimit) | set_usual(SmallLimit) | ask_late
type LimitSteps = List<LimitStep> where 15 <= it.size <= 30

test "a day's limit agrees with the model's, however it was reached" (steps: LimitSteps)
    with scenarios {
  set_time_limit(5m)
  compare_after_each(steps.map(step => match step {
    :publish => Action.publish(1)
    :take_back => :take_back(1)
    :set_own(limit) => :set_limit(1, :spa, limit)
    :set_usual(limit) => :set_usual_limit(:spa, limit)
    :ask_late => :ask(1, :cy, :iftar)
  }))
}

// Nor does it often draw several corrections while people are away. These begin at 18:00.
type Delay = Int where 0 <= it < 120

type EveningStep =
  | set_sunset(Delay)
  | set_zone(Zone)
  | wait(FewMinutes)
  | ask_late
  | cy_asks(Choice)
  | take_cy_off
  | set_length(Length)
  | take_back
  | publish
  | restart

type EveningSteps = List<EveningStep> where 8 <= it.size <= 20

const until_six: List<Action> = List.filled(15, Action.pause(:short))

test "an evening agrees with the model's, however it's corrected" (steps: EveningSteps)
    with scenarios {
  set_time_limit(5m)
  actions = steps.map(step => match step {
    :set_sunset(delay) => Action.set_sunset(1, 18 * 60 + delay)
    :set_zone(zone) => :set_zone(zone)
    :wait(minutes) => :wait(minutes)
    :ask_late => :ask(1, :cy, :iftar)
    :cy_asks(choice) => :cy_asks(1, choice)
    :take_cy_off => :take_off(1, :cy)
    :set_length(length) => :set_length(1, length)
    :take_back => :take_back(1)
    :publish => :publish(1)
    :restart => :restart
  })

  compare_after_each(actions, lead_in: until_six)
}

// Nor a sheet that's full up to midnight. This one has only three waves, and begins at 18:00.
type CrowdedStep =
  | ask(Person, Choice)
  | cy_asks(Choice)
  | move(Person, EarlyWave)
  | take_off(Person)
  | set_hours(People, Entry)
  | wait

type CrowdedSteps = List<CrowdedStep> where 8 <= it.size <= 20

test "a crowded sheet agrees with the model's, and so do its refusals" (steps: CrowdedSteps)
    with scenarios {
  set_time_limit(5m)
  actions = steps.map(step => match step {
    :ask(person, choice) => Action.ask(1, person, choice)
    :cy_asks(choice) => :cy_asks(1, choice)
    :move(person, wave) => :move(1, person, wave)
    :take_off(person) => :take_off(1, person)
    :set_hours(people, entry) => :set_hours(1, 1, people, entry)
    :wait => :wait(40)
  })

  compare_after_each(
    actions,
    lead_in: [Action.set_evening(1, :long), :set_desk(:di, :spa)] + until_six,
  )
}

// Nor several changes of shift at a busy desk. These begin at 18:00, with all four at the spa, and
// Bo and Di at End of shift.
type ShiftStep =
  | set_hours(People, Entry)
  | set_end(Person, FiveMinutes)
  | set_hours_for_two_days(People, Entry)
  | ask(Person, Choice)
  | move(Person, EarlyWave)
  | swap(Person, Person)
  | set_sunset(Delay)
  | set_zone(Zone)
  | set_desk(Person, Desk?)
  | wait(FewMinutes)

type ShiftSteps = List<ShiftStep> where 8 <= it.size <= 20

test "a sheet follows its shifts as the model's does, and so does what's confirmed" (
  steps: ShiftSteps,
) with scenarios {
  set_time_limit(5m)
  actions = steps.map(step => match step {
    :set_hours(people, entry) => Action.set_hours(1, 1, people, entry)
    :set_end(person, count) => :set_hours(1, 1, Set.of([person]), :day_shift(count))
    :set_hours_for_two_days(people, entry) => :set_hours(1, 2, people, entry)
    :ask(person, choice) => :ask(1, person, choice)
    :move(person, wave) => :move(1, person, wave)
    :swap(person, other) => :swap(1, person, other)
    :set_sunset(delay) => :set_sunset(1, 18 * 60 + delay)
    :set_zone(zone) => :set_zone(zone)
    :set_desk(person, desk) => :set_desk(person, desk)
    :wait(minutes) => :wait(minutes)
  })

  lead_in: List<Action> = [
    :take_back(1),
    :set_desk(:di, :spa),
    :set_hours(1, 2, Set.of([Person.bo, :di]), :day_shift(8)),
    :publish(1),
    :publish(2),
  ]

  compare_after_each(actions, lead_in: lead_in + until_six)
}

// Nor people who leave a published sheet, or miss it, and then come back.
type AbsenceStep =
  | mark_off(Person)
  | clear(Person)
  | set_desk(Person, Desk?)
  | ask(Person, Choice?)
  | publish_again
  | pause(Pause)

type AbsenceSteps = List<AbsenceStep> where 8 <= it.size <= 20

test "whoever asked is named on the sheet as the model says, however they left it" (
  steps: AbsenceSteps,
) with scenarios {
  set_time_limit(5m)
  actions = steps.flat_map(step => match step {
    :mark_off(person) => List.filled(1, Action.set_hours(1, 1, Set.of([person]), :off))
    :clear(person) => [:set_hours(1, 1, Set.of([person]), :clear)]
    :set_desk(person, desk) => [:set_desk(person, desk)]
    :ask(person, choice) => [:ask(1, person, choice)]
    :publish_again => [:take_back(1), :publish(1)]
    :pause(pause) => [:pause(pause)]
  })

  // Ann is off and Di has no desk when the sheet is published, and both are back at the end.
  compare_after_each(
    actions + [Action.set_hours(1, 1, Set.of(Person.all), :clear), :set_desk(:di, :spa)],
    lead_in: [
      Action.take_back(1),
      :set_hours(1, 1, Set.of([Person.ann]), :off),
      :set_desk(:di, none),
      :publish(1),
    ],
  )
}

// Nor several runs of days with no break, over sheets that are published and taken back.
type RunStep =
  | cy_withdraws(DayOfMarch, DayOfMarch)
  | cy_asks(DayOfMarch, Choice)
  | publish(DayOfMarch)
  | take_back(DayOfMarch)
  | set_cys_hours(DayOfMarch, Entry)
  | set_cys_desk(Desk?)
  | pause(Pause)

type RunSteps = List<RunStep> where 8 <= it.size <= 20

test "a run of days is withdrawn as the model's is, and so is what's said of it" (steps: RunSteps)
    with scenarios {
  set_time_limit(5m)
  compare_after_each(steps.map(step => match step {
    :cy_withdraws(first, last) => Action.cy_withdraws(first, last)
    :cy_asks(day, choice) => :cy_asks(day, choice)
    :publish(day) => :publish(day)
    :take_back(day) => :take_back(day)
    :set_cys_hours(day, entry) => :set_hours(day, day, Set.of([Person.cy]), entry)
    :set_cys_desk(desk) => :set_desk(:cy, desk)
    :pause(pause) => :pause(pause)
  }))
}
