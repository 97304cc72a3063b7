// Everyone who has asked for a day, with all that decides their turn.
import time
import ./access
import ./roles { Planner }
import ./rota { Candidate, History }
import ./state { State }
import ./waiting

// By person. It includes those who have no desk, or aren't on duty.
pub fn for_day(db: State, planner: Planner, date: time.Date) -> Map<Text, Candidate> {
  claim succeeds and are_all_asking(db, date, result)

  histories = waiting.histories_before(db, planner, date)
  requests = access.requests(db, planner, date)
  var found = Map<Text, Candidate>()
  for person_id, request in requests {
    invariant every id, candidate in found {
      candidate.person_id == id and is_as_saved(db, date, candidate)
    }

    invariant every id: Text {
      found.has(id) or _rest.has(id) or db.request_of(date, id) is none
    }

    found[person_id] = Candidate {
      person_id,
      choice: request.choice,
      history: histories.get(person_id) else History {},
      asked_at: request.asked_at,
      hours: access.hours_of(db, planner, date, person_id),
    }
  }

  found
}

// ## What's claimed of them

// Whether `asking` has just those who have asked for that day, each under their own id.
pub spec fn are_all_asking(db: State, date: time.Date, asking: Map<Text, Candidate>) -> Bool {
  every id: Text {
    if asking.get(id) is some(candidate) {
      candidate.person_id == id and is_as_saved(db, date, candidate)
    } else {
      db.request_of(date, id) is none
    }
  }
}

pub spec fn is_as_saved(db: State, date: time.Date, candidate: Candidate) -> Bool {
  db.request_of(date, candidate.person_id) is some(request)
    and candidate.choice == request.choice
    and candidate.asked_at == request.asked_at
    and candidate.hours == db.hours_of(date, candidate.person_id)
    and waiting.adds_up(candidate.history, waiting.waits_before(db, date, candidate.person_id))
}
