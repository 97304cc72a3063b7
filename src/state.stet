// What the server saves, and the rules that it follows. Rows are held in memory, and each change is
// synced to a log on disk before the reply is sent.
import time
import server/members
import server/private_rows { Private }
import server/saved_state
import server/store
import ../share/evening { Evening }
import ./hotel_clock { Zone }
import ./roles { Role }
import ./rota { Choice, Limit }

// A form shows the message that follows each `where`.
pub type UserName = Text
  where not it.is_blank() and it.char_count() <= 100, "Enter a name of up to 100 characters."

pub type DeskName = Text
  where not it.is_blank() and it.char_count() <= 40, "Enter a name of up to 40 characters."

pub data Desk { name: DeskName, usual_limit: Limit }

pub data PostingIndexes { desk: store.Index<Text> }

pub PostingIndexes is store.Indexes<Text, Text> {
  fn add_keys(edit self, _person_id: Text, desk_id: Text) { @desk.add(desk_id) }
}

pub data Day { evening: Evening, is_published: Bool = false }

pub data Request { choice: Choice, asked_at: Moment }

pub type State {
  pub zone: Zone = :gulf,
  pub names: store.Table<Text, UserName> = store.Table(),  // by person
  pub desks: store.Table<Text, Desk> = store.Table(),      // by id
  // each person's desk
  pub postings: store.Table<Text, Text, store.InMemory, PostingIndexes> = store.Table(),

  // The people who don't sign in, and when each was added. A planner asks for their breaks.
  pub without_accounts: store.Table<Text, Moment> = store.Table(),

  pub days: store.Table<time.Date, Day> = store.Table(),

  // By day and person, who owns it. These are private, since they show who is fasting.
  pub requests: store.Table<(time.Date, Text), Private<Request>> = store.Table(),
}

pub State is store.Tables

pub const database = saved_state.Database<State>.new()

// Users sign in with an email address that they've shown is theirs. Their session is in a cookie.
pub const store_options: saved_state.Options = saved_state.Options {
  members: members.Options {
    token_transport: :cookie,
    names: :confirmed_emails,
    // So that an admin who leaves can be removed by another. Any admin can then demote or disable
    // the rest, so say that in your README.
    top_role: Role.admin.rank(),
  },
}

pub State is saved_state.Stored {
  keeps_members = true
  keeps_jobs = true
  staff_role = Role.planner.rank()  // The lowest rank for an export that takes `Planner`.

  // This runs after every change, whichever mutation, job or sign-up made it. If a rule is broken,
  // nothing is saved.
  fn rules(before: State, after: State, edit tx: saved_state.Tx) {
    State { zone, names, desks, postings, without_accounts, days, requests } = after
    is_planner = tx.role >= Role.planner.rank()

    only_own_name = names.all_changes(before.names, (person_id, _, _) => person_id == tx.user_id)
    tx.guard_rule("only a planner sets someone else's name", is_planner or only_own_name)

    same_hotel = zone == before.zone
      and days.all_changes(before.days, (_, _, _) => false)
      and desks.all_changes(before.desks, (_, _, _) => false)
      and postings.all_changes(before.postings, (_, _, _) => false)
      and without_accounts.all_changes(before.without_accounts, (_, _, _) => false)
    tx.guard_rule("only a planner sets up the hotel", is_planner or same_hotel)

    only_own_requests = requests.all_changes(before.requests, (key, _, _) => key.1 == tx.user_id)
    tx.guard_rule("only you or a planner can change your request", is_planner or only_own_requests)

    today = before.zone.local(tx.now).date
    past_is_fixed = days.all_changes(before.days, (date, _, _) => date >= today)
      and requests.all_changes(before.requests, (key, _, _) => key.0 >= today)
    tx.guard_rule("a day that's over never changes", past_is_fixed)
  }
}
