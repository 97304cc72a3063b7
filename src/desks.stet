// The hotel's desks, which planners keep.
import calls { Edit, Seen }
import fields
import unicode
import server/backend { Tx }
import ./access
import ./roles { Planner }
import ./rota { Limit }
import ./state { Desk, State }

pub data DeskDetails { name: state.DeskName, usual_limit: Limit }
pub data ListedDesk { key id: Text, details: DeskDetails, headcount: Int }

pub ListedDesk is fields.Fields

fn details_of(desk: Desk) -> DeskDetails {
  DeskDetails { name: desk.name, usual_limit: desk.usual_limit }
}

export query list(planner: Planner, db: State) -> List<ListedDesk> {
  access.desks(db, planner).map(((id, desk)) => ListedDesk {
    id,
    details: details_of(desk),
    headcount: access.people_at(db, planner, id).size,
  })
}

export mutation add(planner: Planner, edit db: State, edit tx: Tx, details: DeskDetails) -> Text {
  id = tx.new_id()
  save(edit db, planner, id, details)
  id
}

export mutation change(
  planner: Planner,
  edit db: State,
  id: Text,
  details: Edit<DeskDetails>,
) -> DeskDetails {
  changed = details.over(details_of(access.desk(db, planner, id)))
  save(edit db, planner, id, changed)
  changed
}

fn save(edit db: State, planner: Planner, id: Str, details: DeskDetails) {
  for (other_id, other) in access.desks(db, planner) {
    if other_id != id and unicode.name_key(other.name) == unicode.name_key(details.name) {
      fail calls.invalid("There's already a desk with that name.", field: "name")
    }
  }

  db.desks.put(id, Desk { name: details.name, usual_limit: details.usual_limit })
}

export mutation remove(planner: Planner, edit db: State, id: Text, seen: Seen<DeskDetails>) {
  seen.check_unchanged(details_of(access.desk(db, planner, id)))
  if not access.people_at(db, planner, id).is_empty() {
    fail calls.invalid("People still work at that desk. Move them to another first.")
  }

  if db.days.all()
      .keys()
      .any(date => not access.desk_rota(db, planner, date, id).breaks.is_empty()) {
    fail calls.invalid("That desk is on a published sheet, so it has to stay.")
  }

  db.desks.remove(id)
}
