// Who may see and do what. Queries and mutations get their rows from these functions, and don't
// test the user themselves. One that takes a `Planner` can't be called for anyone else.
import calls
import time
import ./roles { Planner }
import ./state { Day, Desk, State }

// ## Desks

// Every desk with its id, in the order that they were added.
pub fn desks(db: State, _planner: Planner) -> List<(Text, Desk)> { db.desks.all().to_list() }

pub fn desk(db: State, _planner: Planner, id: Str) -> Desk {
  db.desks.get(id) else fail calls.not_found("That desk has been removed.")
}

// The ids of those who work at a desk.
pub fn people_at(db: State, _planner: Planner, desk_id: Str) -> List<Text> {
  db.postings.all_with_key(it => it.desk, desk_id).keys()
}

// ## Days

// Looking back this far takes in all of this Ramadan, and none of the last.
const days_counted = 60

// The days of the Ramadan that `date` is in, and any that come after it.
fn season(db: State, date: time.Date) -> List<(time.Date, Day)> {
  db.days.all().from(date.plus_days(-days_counted) else date).to_list()
}

pub fn days(db: State, _planner: Planner, date: time.Date) -> List<(time.Date, Day)> {
  season(db, date)
}
