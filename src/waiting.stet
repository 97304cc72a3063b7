// How many minutes each person has waited.
import fields
import time
import server/backend { Now }
import ./access
import ./account
import ./roles { Planner }
import ./rota { History }
import ./state { Day, State }

// Adds up each person's published breaks on these days, at whichever desks they worked.
fn histories(db: State, planner: Planner, days: [(time.Date, Day)]) -> Map<Text, History> {
  var found = Map<Text, History>()
  for (desk_id, _) in access.desks(db, planner) {
    for (date, day) in days {
      for taken in access.desk_rota(db, planner, date, desk_id).breaks {
        found.get_or_insert(taken.person_id, History {}).add(day.evening.wait_for(taken.wave))
      }
    }
  }

  found
}

pub fn histories_before(db: State, planner: Planner, date: time.Date) -> Map<Text, History> {
  histories(db, planner, access.days(db, planner, date).filter(((other, _)) => other < date))
}

pub data Tally { key id: Text, name: Text, desk_name: Text, history: History }

pub Tally is fields.Fields

// Everyone who has a desk, with their share of this Ramadan's published sheets.
export query tallies(planner: Planner, db: State, now: Now) -> List<Tally> {
  by_person = histories(db, planner, access.days(db, planner, db.zone.local(now).date))
  access.desks(db, planner).flat_map(((desk_id, desk)) => {
    access.people_at(db, planner, desk_id).map(id => Tally {
      id,
      name: account.name_of(db, id),
      desk_name: desk.name,
      history: by_person.get(id) else History {},
    })
  })
}
