// How many minutes each person has waited.
import time
import ./access
import ./roles { Planner }
import ./state { Day, State }

// The minutes after sunset at which each person's break begins, by the day's published sheet.
fn minutes_on(db: State, planner: Planner, date: time.Date, day: Day) -> Map<Text, Int> {
  var minutes = Map<Text, Int>()
  for (desk_id, _) in access.desks(db, planner) {
    for taken in access.desk_rota(db, planner, date, desk_id).breaks {
      minutes[taken.person_id] = day.evening.wait_for(taken.wave)
    }
  }

  minutes
}

// Each person's total for the days before `date`, at whichever desks they worked.
pub fn minutes_before(db: State, planner: Planner, date: time.Date) -> Map<Text, Int> {
  var totals = Map<Text, Int>()
  for (earlier, day) in access.days(db, planner, date) {
    if earlier >= date { break }
    for person_id, minutes in minutes_on(db, planner, earlier, day) {
      totals.get_or_insert(person_id, 0) += minutes
    }
  }

  totals
}
