// The requests that a planner enters for other people. The same rules apply as if they'd asked.
import time
import unicode
import server/backend { Now }
import ./access
import ./account
import ./requests
import ./roles { Planner }
import ./rota { Choice }
import ./state { State }

pub data Colleague { key id: Text, name: Text, choice: Choice?, has_break: Bool }

export query list(planner: Planner, db: State, date: time.Date, desk_id: Text) -> List<Colleague> {
  claim if succeeds {
    every colleague in result {
      colleague.choice == db.request_of(date, colleague.id)?.choice
    }
  }

  colleagues = access.people_at(db, planner, desk_id).map(id => {
    subject = access.on_behalf_of(planner, id)
    has_break = access.own_break(db, subject, date) is not none
    choice = access.own_request(db, subject, date)?.choice
    Colleague { id, name: account.name_of(db, id), choice, has_break }
  })

  colleagues.sorted_by(colleague => unicode.lower(colleague.name))
}

export mutation ask(
  planner: Planner,
  edit db: State,
  now: Now,
  date: time.Date,
  person_id: Text,
  choice: Choice?,
) {
  requests.set_request(edit db, now, access.on_behalf_of(planner, person_id), date, choice)
}

export mutation ask_for_open_days(planner: Planner, edit db: State, now: Now, person_id: Text) {
  requests.fill_open_days(edit db, now, access.on_behalf_of(planner, person_id))
}
