// Runs generated actions on the server, and on a plain model that's written from NOTES.md and
// shares none of the server's logic. After each one, both have to give the same answer and the same
// sheets.
import calls { Edit, Seen }
import server/scenarios { kill, start, TestClient, wait }
import ../share/evening { clock, evening_at }
import ../share/hotel_clock { Zone }
import ./changes { Slot }
import ./day_settings { set_usual_limit }
import ./days
import ./desk_requests
import ./helpers { Hotel, march, open_hotel }
import ./main { play }
import ./people { invited }
import ./requests
import ./rota { Choice, Limit }
import ./waiting

type Person = ann | bo | cy | di
type Desk = spa | kitchen
type DayOfMarch = Int where 1 <= it <= 3
type EarlyWave = Int where 0 <= it <= 4
type SmallLimit = Int where 1 <= it <= 3
type Sunset = Int where 16 * 60 <= it < 20 * 60
type Length = Int where 5 <= it <= 40
type FewMinutes = Int where 1 <= it <= 40

table Timing | sunset: Int  | length: Int {
  usual      | 18 * 60 + 20 | 20
  late       | 18 * 60 + 45 | 20
  short      | 18 * 60 + 20 | 7
  long       | 18 * 60      | 120
}

// From 13:00, a long pause ends just after sunset, and a second one just after midnight.
table Pause | minutes: Int {
  short     | 20
  long      | 335
}

type Action =
  | ask(DayOfMarch, Person, Choice?)  // entered by the planner
  | cy_asks(DayOfMarch, Choice?)
  | publish(DayOfMarch)
  | take_back(DayOfMarch)
  | move(DayOfMarch, Person, EarlyWave)
  | swap(DayOfMarch, Person, Person)
  | take_off(DayOfMarch, Person)
  | set_limit(DayOfMarch, Desk, SmallLimit)
  | set_usual_limit(Desk, SmallLimit)
  | set_evening(DayOfMarch, Timing)
  | set_sunset(DayOfMarch, Sunset)
  | set_length(DayOfMarch, Length)
  | set_desk(Person, Desk?)
  | set_zone(Zone)
  | pause(Pause)
  | wait(FewMinutes)
  | restart

// ## The model

data Refused { words: Text = "" }  // what the refusal has to include
data Request { person: Person, choice: Choice }
data Break { person: Person, desk: Desk, wave: Int }

data Day {
  sunset: Int,
  length: Int = 20,
  is_published: Bool = false,
  has_begun: Bool = false,
  own_limits: List<Int?> = [none, none],        // by desk, as set for this day alone
  published_limits: List<Int?> = [none, none],  // by desk, for those that are on the sheet
  requests: List<Request> = [],                 // in the order that they were made
  breaks: List<Break> = [],
  // when each break ends that had begun at a correction, as a `utc_minute`
  returns: List<Int> = [],
}

data Model {
  days: List<Day>,
  desks: Map<Person, Desk> = Map(),
  usual_limits: List<Int> = [1, 2],  // by desk
  utc_minute: Int = 9 * 60,          // since 1 March began
  hours_ahead: Int = 4,
}

fn refuse_if(condition: Bool) {
  if condition { fail Refused {} }
}

fn Day.start(self, wave: Int) -> Int { @sunset + wave * @length }

fn Model.limit(self, day: Day, desk: Desk) -> Int {
  day.published_limits[Int(desk)] else day.own_limits[Int(desk)] else @usual_limits[Int(desk)]
}

fn Model.fix_limit(self, edit day: Day, desk: Desk) {
  day.published_limits[Int(desk)] = @limit(day, desk)
}

fn Model.free_places(self, day: Day, desk: Desk, wave: Int) -> Int {
  @limit(day, desk) - day.breaks.count(it => it.desk == desk and it.wave == wave)
}

fn Day.break_of(self, person: Person) -> Break {
  @breaks.first_where(it => it.person == person) else fail Refused {}
}

// The hotel's clock, in minutes since that day began.
fn Model.minute(self, number: Int) -> Int { @utc_minute + (@hours_ahead - (number - 1) * 24) * 60 }

fn Model.waits(self, person: Person, before: Int) -> List<Int> {
  @days[..before - 1].flat_map(
    day => day.breaks.filter(it => it.person == person).map(it => day.start(it.wave) - day.sunset)
  )
}

// Gives someone the first free place that hasn't left, from `first_wave` on.
fn Model.place(self, edit day: Day, number: Int, person: Person, first_wave: Int) {
  desk = @desks.get(person) else return

  // A draft that was never published stays as midnight left it.
  now = min(@minute(number), 24 * 60)
  var wave = first_wave
  while day.start(wave) < now or @free_places(day, desk, wave) == 0 { wave += 1 }
  day.breaks.push(Break { person, desk, wave })
}

// The day as it's published, or as it would be.
fn Model.sheet(self, number: Int) -> Day {
  var day = @days[number - 1]
  if day.is_published { return day }
  in_turn = day.requests.sorted_by(request => {
    waits = @waits(request.person, number)
    (request.choice is :later, -waits.sum(), waits.count(it => it == 0))
  })

  for request in in_turn { @place(edit day, number, request.person, 0) }
  day
}

fn Model.ask(self, edit day: Day, number: Int, person: Person, wish: Choice?) {
  desk = @desks.get(person) else fail Refused {}
  refuse_if(day.breaks.any(it => it.person == person))
  choice = wish else return day.requests.retain(it => it.person != person)
  if day.requests.find_where(it => it.person == person) is some(at) {
    day.requests[at].choice = choice
  } else {
    day.requests.push(Request { person, choice })
  }

  if day.is_published {
    last_wave = day.breaks.filter(it => it.desk == desk).map(it => it.wave).max() else 0
    @place(edit day, number, person, if choice is :later { last_wave } else { 0 })
    @fix_limit(edit day, desk)
  }
}

fn Day.move(edit self, person: Person, wave: Int) {
  _ = @break_of(person)
  for edit taken in @breaks {
    if taken.person == person { taken.wave = wave }
  }
}

// Whatever the change, it's refused if the day is over, a wave is too full, or one passes midnight.
fn Model.with_day(self, number: Int, change: fn(edit Day) fails Refused) -> Model {
  refuse_if(@minute(number) >= 24 * 60)
  var next = self
  edit day = next.days[number - 1]
  change(edit day)
  for taken in day.breaks {
    refuse_if(@free_places(day, taken.desk, taken.wave) < 0 or day.start(taken.wave + 1) > 24 * 60)
  }

  next
}

// Whatever moves a published sunset in real time, it's refused if that would then have gone, or if
// anyone who had left would still be away.
fn Model.check_correction(self, edit next: Model, number: Int) {
  day = @days[number - 1]
  edit corrected = next.days[number - 1]
  (now, new_now) = (@minute(number), @minute(number) + (next.hours_ahead - @hours_ahead) * 60)
  if not day.is_published or now >= 24 * 60 or corrected.sunset - new_now == day.sunset - now {
    return
  }

  for taken in day.breaks {
    if day.start(taken.wave) <= now {
      corrected.returns.push(@utc_minute + day.start(taken.wave + 1) - now)
    }
  }

  var earliest = new_now
  while corrected.returns.any(it => it > @utc_minute + earliest - new_now) { earliest += 1 }
  if corrected.sunset < earliest {
    fail Refused { words: if earliest < 20 * 60 { "before {clock(earliest)}" } else { "too late" } }
  }
}

// Whatever the action, it's refused if it leaves a break to be taken at someone's old desk.
fn Model.after(self, action: Action) -> Model {
  var next = @with_action(action)
  for number in 1..=3 {
    @check_correction(edit next, number)
    if next.days[number - 1].is_published and next.minute(number) >= next.days[number - 1].sunset {
      next.days[number - 1].has_begun = true
    }
  }

  for index, day in next.days {
    for taken in day.breaks {
      has_left_desk = (next.desks.get(taken.person) else taken.desk) != taken.desk
      refuse_if(has_left_desk and next.minute(index + 1) < day.start(taken.wave + 1))
    }
  }

  next
}

fn Model.with_action(self, action: Action) -> Model {
  match action {
    :ask(number, person, wish) => @with_day(number, day => @ask(edit day, number, person, wish))
    :cy_asks(number, wish) => @with_day(number, day => {
      refuse_if(day.is_published and wish is not none and @minute(number) - day.sunset > 60)
      @ask(edit day, number, :cy, wish)
    })
    :publish(number) => @with_day(number, day => {
      refuse_if(day.is_published)
      day = Day { ..@sheet(number), is_published: true }
      for _, desk in @desks { @fix_limit(edit day, desk) }
    })
    :take_back(number) => @with_day(number, day => {
      refuse_if(day.has_begun)
      day = Day { ..day, is_published: false, published_limits: [none, none], breaks: [] }
    })
    :move(number, person, wave) => @with_day(number, day => day.move(person, wave))
    :swap(number, person, other) => @with_day(number, day => {
      (first, second) = (day.break_of(person), day.break_of(other))
      refuse_if(first.desk != second.desk)
      day.move(person, second.wave)
      day.move(other, first.wave)
    })
    :take_off(number, person) => @with_day(number, day => {
      _ = day.break_of(person)
      day.breaks.retain(it => it.person != person)
      day.requests.retain(it => it.person != person)
    })
    :set_limit(number, desk, limit) => @with_day(number, day => {
      day.own_limits[Int(desk)] = if limit == @usual_limits[Int(desk)] { none } else { limit }
      if day.is_published { day.published_limits[Int(desk)] = limit }
    })
    :set_usual_limit(desk, limit) => {
      var next = self
      next.usual_limits[Int(desk)] = limit
      next
    }
    :set_evening(number, timing) => @with_day(number, day => {
      refuse_if(day.has_begun and timing.length != day.length)
      day = Day { ..day, sunset: timing.sunset, length: timing.length }
    })
    :set_sunset(number, sunset) => @with_day(number, day => { day.sunset = sunset })
    :set_length(number, length) => @with_day(number, day => {
      refuse_if(day.has_begun and length != day.length)
      day.length = length
    })
    :set_desk(person, desk) => @with_desk(person, desk)
    :set_zone(zone) => {
      next = Model { ..self, hours_ahead: if zone is :gulf { 4 } else { 3 } }
      refuse_if(next.minute(1) / (24 * 60) < @minute(1) / (24 * 60))
      next
    }
    :pause(pause) => Model { ..self, utc_minute: @utc_minute + pause.minutes }
    :wait(minutes) => Model { ..self, utc_minute: @utc_minute + minutes }
    :restart => self
  }
}

// Whether this is an offer to go later by someone who would get a place by asking for iftar.
fn Model.could_ask_instead(self, action: Action) -> Bool {
  instead: Action = match action {
    :ask(number, person, some(:later)) => :ask(number, person, :iftar)
    :cy_asks(number, some(:later)) => :cy_asks(number, :iftar)
    else => return false
  }

  _ = @after(instead) catch _ { return false }
  true
}

fn Model.with_desk(self, person: Person, new_desk: Desk?) -> Model {
  var next = self
  _ = next.desks.swap_remove(person)
  if new_desk is some(desk) { next.desks[person] = desk }
  next
}

// ## The server

// Only Cy has an account.
data Real { hotel: Hotel, cy: TestClient, person_ids: List<Text> }

fn Real.id(self, person: Person) -> Text { @person_ids[Int(person)] }

fn Real.desk_id(self, desk: Desk) -> Text {
  if desk is :spa { @hotel.spa } else { @hotel.kitchen }
}

fn Real.slot(self, day: Int, person: Person) -> Seen<Slot> {
  sheet = @hotel.sheet(day)
  places = sheet.desks.flat_map(desk => desk.places)
  turn = places.first_where(place => place.name == person.name)?.turn else :wave(0)
  Seen.of(Slot { date: sheet.date, evening: sheet.evening, person_id: @id(person), turn })
}

fn Real.set_evening(self, day: Int, sunset: Int, length: Int) {
  change = Edit.of(@hotel.sheet(day).evening, evening_at(clock(sunset), length))
  _ = @hotel.planner.send(Server.day_settings.set_evening(march(day), change))
}

fn Real.run(self, model: Model, action: Action) {
  planner = @hotel.planner
  match action {
    :ask(day, person, wish) => planner.send(Server.desk_requests.ask(march(day), @id(person), wish))
    :cy_asks(day, wish) => @cy.send(Server.requests.ask(march(day), wish))
    :publish(day) => @hotel.publish(day)
    :take_back(day) => planner.send(Server.day_settings.take_back(Seen.of(@hotel.sheet(day))))
    :move(day, person, wave) => planner.send(Server.changes.move(@slot(day, person), wave))
    :swap(day, person, other) =>
      planner.send(Server.changes.swap(@slot(day, person), @slot(day, other)))
    :take_off(day, person) => planner.send(Server.changes.remove(@slot(day, person)))
    :set_limit(day, desk, limit) => {
      change = Edit<Limit>.of(model.limit(model.days[day - 1], desk), limit)
      _ = planner.send(Server.day_settings.set_limit(march(day), @desk_id(desk), change))
    }
    :set_usual_limit(desk, limit) => set_usual_limit(@hotel, @desk_id(desk), limit)
    :set_evening(day, timing) => @set_evening(day, timing.sunset, timing.length)
    :set_sunset(day, sunset) => @set_evening(day, sunset, model.days[day - 1].length)
    :set_length(day, length) => @set_evening(day, model.days[day - 1].sunset, length)
    :set_desk(person, desk) =>
      planner.send(Server.people.set_desk(@id(person), desk.map(it => @desk_id(it))))
    :set_zone(zone) => planner.send(Server.days.set_zone(zone))
    :pause(pause) => wait(1m * pause.minutes)
    :wait(minutes) => wait(1m * minutes)
    :restart => {
      kill()
      start([])
    }
  }
}

fn Real.compare(self, model: Model) {
  for number in 1..=3 {
    (shown, day) = (@hotel.sheet(number), model.sheet(number))
    expect shown.is_published == day.is_published
    places = shown.desks.flat_map(desk => desk.places.map(place => {
      "{place.name} {desk.name.lower_ascii()} {desk.limit} {shown.evening.leaves_at(place.turn)} {place.waited}"
    }))

    expected = day.breaks.map((Break { person, desk, wave }) => {
      waited = model.waits(person, number).sum()
      "{person.name} {desk.name} {model.limit(day, desk)} {day.start(wave)} {waited}"
    })

    expect places.sorted() == expected.sorted()
  }

  tallies = @hotel.planner.send(Server.waiting.tallies()).map(it => "{it.name} {it.history.waited}")
  expect tallies.sorted()
    == model.desks.map((person, _) => "{person.name} {model.waits(person, 4).sum()}").sorted()
}

// ## Running both

// Ann, Bo and Cy are at the spa and Di is in the kitchen. The first sheet is out, without Cy.
fn opening() -> List<Action> {
  var actions =
    Person.all.map(person => Action.set_desk(person, if person is :di { :kitchen } else { :spa }))
  for day in 1..=3 {
    for person in Person.all {
      if day > 1 or person is not :cy { actions.push(:ask(day, person, :iftar)) }
    }
  }

  actions.push(:publish(1))
  actions
}

fn Real.step(self, edit model: Model, action: Action) {
  wait(10ms)  // so that no two requests are made at the same moment
  next = model.after(action) catch refused {
    expect @run(model, action) fails e
      and e.kind is :invalid | :forbidden
      and e.message.contains(refused.words)
      and e.message.contains("iftar would get a place") == model.could_ask_instead(action)
    return
  }

  @run(model, action)
  model = next
}

fn compare_after_each(actions: [Action], lead_in: [Action] = []) {
  play(() => {
    hotel = open_hotel()
    (cy, cy_id) = invited("cy")
    person_ids = Person.all.map(person => {
      if person is :cy { return copy cy_id }
      hotel.planner.send(Server.people.add_without_account(person.name, none))
    })

    real = Real { hotel, cy, person_ids }
    var model = Model { days: [20, 21, 22].map(minute => Day { sunset: 18 * 60 + minute }) }
    for action in opening() + lead_in { real.step(edit model, action) }
    for action in actions {
      real.step(edit model, action)
      real.compare(model)
    }
  })
}

type Actions = List<Action> where it.size <= 30

test "the server agrees with a plain model" (actions: Actions) with scenarios {
  set_time_limit(5m)
  compare_after_each(actions)
}

// A limit only goes wrong after several steps at one desk on one day, which the test above seldom
// draws.
type LimitStep = publish | take_back | set_own(SmallLimit) | set_usual(SmallLimit) | ask_late
type LimitSteps = List<LimitStep> where 15 <= it.size <= 30

test "a day's limit agrees with the model's, however it was reached" (steps: LimitSteps)
    with scenarios {
  set_time_limit(5m)
  compare_after_each(steps.map(step => match step {
    :publish => Action.publish(1)
    :take_back => :take_back(1)
    :set_own(limit) => :set_limit(1, :spa, limit)
    :set_usual(limit) => :set_usual_limit(:spa, limit)
    :ask_late => :ask(1, :cy, :iftar)
  }))
}

// Nor does it often draw several corrections while people are away. These begin at 18:00.
type Delay = Int where 0 <= it < 120

type EveningStep =
  | set_sunset(Delay)
  | set_zone(Zone)
  | wait(FewMinutes)
  | ask_late
  | cy_asks(Choice)
  | take_cy_off
  | set_length(Length)
  | take_back
  | publish
  | restart

type EveningSteps = List<EveningStep> where 8 <= it.size <= 20

const until_six: List<Action> = List.filled(15, Action.pause(:short))

test "an evening agrees with the model's, however it's corrected" (steps: EveningSteps)
    with scenarios {
  set_time_limit(5m)
  actions = steps.map(step => match step {
    :set_sunset(delay) => Action.set_sunset(1, 18 * 60 + delay)
    :set_zone(zone) => :set_zone(zone)
    :wait(minutes) => :wait(minutes)
    :ask_late => :ask(1, :cy, :iftar)
    :cy_asks(choice) => :cy_asks(1, choice)
    :take_cy_off => :take_off(1, :cy)
    :set_length(length) => :set_length(1, length)
    :take_back => :take_back(1)
    :publish => :publish(1)
    :restart => :restart
  })

  compare_after_each(actions, lead_in: until_six)
}

// Nor a sheet that's full up to midnight. This one has only three waves, and begins at 18:00.
type CrowdedStep =
  | ask(Person, Choice)
  | cy_asks(Choice)
  | move(Person, EarlyWave)
  | take_off(Person)
  | wait

type CrowdedSteps = List<CrowdedStep> where 8 <= it.size <= 20

test "a crowded sheet agrees with the model's, and so do its refusals" (steps: CrowdedSteps)
    with scenarios {
  set_time_limit(5m)
  actions = steps.map(step => match step {
    :ask(person, choice) => Action.ask(1, person, choice)
    :cy_asks(choice) => :cy_asks(1, choice)
    :move(person, wave) => :move(1, person, wave)
    :take_off(person) => :take_off(1, person)
    :wait => :wait(40)
  })

  compare_after_each(
    actions,
    lead_in: [Action.set_evening(1, :long), :set_desk(:di, :spa)] + until_six,
  )
}
