// What the server saves, and the rules that it follows. Rows are held in memory, and each change is
// synced to a log on disk before the reply is sent.
part rules
part soundness
part under_way

import time
import server/members
import server/private_rows { Private, Reader }
import server/saved_state
import server/store
import ../share/evening { Evening, midnight, Turn, Wave }
import ../share/hotel_clock { LocalTime, Zone }
import ../share/hours { Hours }
import ./roles { Role }
import ./rota { Break, Choice, Limit, Rota }

// A form shows the message that follows each `where`.
pub type UserName = Text
  where not it.is_blank() and it.char_count() <= 100, "Enter a name of up to 100 characters."

pub type DeskName = Text
  where not it.is_blank() and it.char_count() <= 40, "Enter a name of up to 40 characters."

pub data Desk { name: DeskName, usual_limit: Limit }

pub data PostingIndexes { desk: store.Index<Text> }

pub PostingIndexes is store.Indexes<Text, Text> {
  fn add_keys(edit self, _person_id: Text, desk_id: Text) { @desk.add(desk_id) }
}

pub data Day {
  evening: Evening,
  is_published: Bool = false,
  // The minute by which everyone is back who had left before a correction, which the corrected
  // sheet no longer shows. It's in UTC, so that choosing another clock doesn't move it.
  back_by_utc: Int = 0,
  // It had reached its sunset before a correction put that ahead again.
  had_begun: Bool = false,
}

// Whether the sheet is published, and has ever reached its sunset. `minute` is how much of its day
// has gone by.
pub fn Day.has_begun(self, minute: Size) -> Bool {
  @is_published and (@had_begun or minute >= @evening.start_of(0))
}

pub data Request { choice: Choice, asked_at: Moment }

pub data RotaIndexes { person: store.Index<(time.Date, Text)> }

// The key is unique, so nobody has breaks at two desks on one day.
pub RotaIndexes is store.Indexes<(time.Date, Text), Private<Rota>> {
  fn add_keys(edit self, key: (time.Date, Text), stored: Private<Rota>) {
    claim every added: (time.Date, Text) {
      @person.has(added)
        == ((old @person).has(added)
          or (added.0 == key.0 and any taken in stored.read_for_index(old @person).breaks {
            taken.person_id == added.1
          }))
    }

    person_ids = stored.read_for_index(@person).breaks.map(it => it.person_id)
    for done, person_id in person_ids {
      invariant every added: (time.Date, Text) {
        @person.has(added)
          == ((old @person).has(added)
            or (added.0 == key.0 and any i in 0..done { person_ids[i] == added.1 }))
      }

      @person.add_unique((key.0, person_id))
    }
  }
}

// The owner of every rota.
pub const planners = "planners"

pub type State {
  pub zone: Zone = :gulf,
  pub names: store.Table<Text, UserName> = store.Table(),  // by person
  pub desks: store.Table<Text, Desk> = store.Table(),      // by id
  // each person's desk
  pub postings: store.Table<Text, Text, store.InMemory, PostingIndexes> = store.Table(),

  // The people who don't sign in, and when each was added. A planner asks for their breaks.
  pub without_accounts: store.Table<Text, Moment> = store.Table(),

  pub days: store.Table<time.Date, Day> = store.Table(),

  // By day and person, who owns it. Someone whose hours are unset has no row.
  pub roster: store.Table<(time.Date, Text), Private<Hours>> = store.Table(),

  // By day and person, who owns it. These are private, since they show who is fasting.
  pub requests: store.Table<(time.Date, Text), Private<Request>> = store.Table(),

  // By day and desk. A rota only has breaks once its day is published.
  pub rotas: store.Table<(time.Date, Text), Private<Rota>, store.InMemory, RotaIndexes> =
    store.Table(),
}

pub State is store.Tables

pub fn State.is_published(self, date: time.Date) -> Bool { @days.get(date)?.is_published == true }

// A desk that has no rota for the day yet has its usual limit, and no breaks.
pub fn State.read_rota(self, reader: Reader, date: time.Date, desk_id: Str) -> Rota? {
  // The rules and the code both call this, so only this claim would notice a mistake in it.
  claim if reader.owner == planners {
    result?.limit == @limit_at(date, desk_id)
      and (result?.breaks else []) == @breaks_at(date, desk_id)
  }

  if @rotas.get((date, desk_id)) is some(stored) { return stored.read(reader) }
  Rota { limit: (try @desks.get(desk_id)).usual_limit, has_usual_limit: true }
}

pub fn State.put_rota(edit self, date: time.Date, desk_id: Str, take saved: Rota) {
  claim @rotas.differs_only_at(old @rotas, (date, desk_id))
  claim identical(@rota_at(date, desk_id), some(old saved))
  claim @limit_at(date, desk_id) == (old saved).limit
  claim every key: (time.Date, Text) {
    identical(
      @breaks_at(key.0, key.1),
      if key == (date, desk_id) { (old saved).breaks } else { (old self).breaks_at(key.0, key.1) },
    )
  }

  @rotas.put((date, desk_id), Private(planners, saved))
}

// Whether the rotas of every day but `date` are as they were `before`.
pub spec fn State.keeps_other_rotas(self, before: State, date: time.Date) -> Bool {
  every key: (time.Date, Text) {
    key.0 == date or identical(@rotas.row(key), before.rotas.row(key))
  }
}

pub const database = saved_state.Database<State>.new()

// Users sign in with an email address that they've shown is theirs. Their session is in a cookie.
pub const store_options: saved_state.Options = saved_state.Options {
  members: members.Options {
    token_transport: :cookie,
    names: :confirmed_emails,
    // So that an admin who leaves can be removed by another. Any admin can then demote or disable
    // the rest, so say that in your README.
    top_role: Role.admin.rank(),
  },
}

pub State is saved_state.Stored {
  keeps_members = true
  keeps_jobs = true
  staff_role = Role.planner.rank()  // The lowest rank for an export that takes `Planner`.

  // This runs after every change, whichever mutation, job or sign-up made it. If a rule is broken,
  // nothing is saved. Those that run are in rules.stet.
  fn rules(before: State, after: State, edit tx: saved_state.Tx) {
    // A new table won't compile until it's listed here. Give it a rule when you add it.
    State {
      zone: _,
      names: _,
      desks: _,
      postings: _,
      without_accounts: _,
      days: _,
      roster: _,
      requests: _,
      rotas: _,
    } = after

    reader = private_rows.read_as(planners)
    keep_rules_for_staff(before, after, edit tx, reader)
    keep_rules_for_everyone(before, after, edit tx, reader)

    // These are only proved, and never run. `skips_proof` lets off state.tests, which breaks the
    // rules on purpose. package.stet forbids the program itself to set it.
    if not tx.skips_proof {
      // No change needs `invariants` to stop it from making the rows unsound.
      proved require if before.is_sound() { after.is_sound() }
      proved require if before.is_sound() and before.has_nobody_due_elsewhere(tx.now) {
        after.has_nobody_due_elsewhere(tx.now)
      }

      proved require if before.is_sound() and before.keeps_to_shifts(tx.now) {
        after.keeps_to_shifts(tx.now)
      }

      proved require if before.is_sound() { after.is_corrected_safely(before, tx.now) }
      proved require after.keeps_begun_sheets(before, tx.now)
    }
  }

  // These run after every change too, and on all the rows when a new release starts.
  fn invariants(before: State, after: State, edit checks: saved_state.Checks) {
    reader = private_rows.read_as(planners)
    checks.guard_rule("a private row has the right owner", after.has_right_owners(before))
    checks.guard_rule("a desk that has people exists", after.postings_have_desks(before))
    checks.guard_rule("a day that has requests exists", after.requests_have_days(before))
    checks.guard_rule("a day that has shifts exists", after.roster_has_days(before))
    checks.guard_rule("every break has a request", after.breaks_have_requests(before, reader))
    checks.guard_rule("a desk that has breaks exists", after.breaks_have_desks(before, reader))

    are_published = after.breaks_suit_days(before, reader, (day, _) => day.is_published)
    checks.guard_rule("a draft has no breaks", are_published)

    end_in_time = after.breaks_suit_days(before, reader, (day, taken) => {
      day.evening.over_at(taken.turn) <= midnight
    })

    checks.guard_rule("every break ends by midnight", end_in_time)

    // So a release only starts on rows that are sound. Each part is proved apart, which is quicker.
    proved require if before.is_sound() and checks.have_passed() { after.has_sound_breaks() }
    proved require if before.is_sound() and checks.have_passed() { after.has_sound_requests() }
    proved require if before.is_sound() and checks.have_passed() { after.has_sound_postings() }
    proved require if before.is_sound() and checks.have_passed() { after.has_sound_roster() }
  }
}
