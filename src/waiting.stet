// How many minutes each person has waited.
import fields
import time
import server/backend { Now }
import ./access
import ./account
import ./roles { Planner }
import ./state { Day, State }

// The minutes after sunset at which each person's break begins, by the day's published sheet.
fn minutes_on(db: State, planner: Planner, date: time.Date, day: Day) -> Map<Text, Int> {
  var minutes = Map<Text, Int>()
  for (desk_id, _) in access.desks(db, planner) {
    for taken in access.desk_rota(db, planner, date, desk_id).breaks {
      minutes[taken.person_id] = day.evening.wait_for(taken.wave)
    }
  }

  minutes
}

// Each person's total for the days before `date`, at whichever desks they worked.
pub fn minutes_before(db: State, planner: Planner, date: time.Date) -> Map<Text, Int> {
  var totals = Map<Text, Int>()
  for (earlier, day) in access.days(db, planner, date) {
    if earlier >= date { break }
    for person_id, minutes in minutes_on(db, planner, earlier, day) {
      totals.get_or_insert(person_id, 0) += minutes
    }
  }

  totals
}

pub data Tally {
  key id: Text,
  name: Text,
  desk_name: Text,
  breaks: Int,
  at_sunset: Int,
  minutes: Int,
}

pub Tally is fields.Fields

// Everyone who has a desk, with their share of this Ramadan's published sheets.
export query tallies(planner: Planner, db: State, now: Now) -> List<Tally> {
  season = access.days(db, planner, db.zone.local(now).date)
  by_day = season.map(((date, day)) => minutes_on(db, planner, date, day))
  var found = List<Tally>()
  for (desk_id, desk) in access.desks(db, planner) {
    for id in access.people_at(db, planner, desk_id) {
      waits = by_day.filter_map(minutes => copy minutes.get(id))
      found.push(Tally {
        id,
        name: account.name_of(db, id),
        desk_name: desk.name,
        breaks: waits.size,
        at_sunset: waits.count(minutes => minutes == 0),
        minutes: waits.sum(),
      })
    }
  }

  found
}
