import ../share/evening { evening_at }
import ../share/hours { shift }

fn six_o_clock() -> Evening { evening_at("18:00", 20) }

fn candidate(
  name: Str,
  waited: Size,
  choice: Choice = :iftar,
  asked_after: Duration = 0s,
) -> Candidate {
  Candidate {
    person_id: name,
    choice,
    history: History { waited },
    asked_at: Moment.epoch() + asked_after,
    hours: :unset,
  }
}

fn shown(turn: Turn) -> Text {
  match turn {
    :wave(wave) => "{wave}"
    :end_of_shift(_) => "end"
  }
}

fn waves(rota: Rota) -> Text {
  rota.breaks.map(it => "{it.person_id}:{shown(it.turn)}").join(" ")
}

fn rota_of(limit: Limit, places: [(Str, Wave)]) -> Rota {
  Rota { limit, breaks: places.map(((name, wave)) => Break { person_id: name, turn: :wave(wave) }) }
}

test "those who have waited most go first, and offers to go later come last" {
  candidates = [
    candidate("ann", 0),
    candidate("bo", 90, choice: :later),
    candidate("cy", 40),
    candidate("di", 20),
    candidate("ed", 95, choice: :later),
  ]

  expect waves(arrange(candidates, six_o_clock(), 2, 0)) == "cy:0 di:0 ann:1 ed:1 bo:2"
  expect waves(arrange(candidates, six_o_clock(), 4, 3)) == "cy:3 di:3 ann:3 ed:3 bo:4"
  expect waves(arrange([], six_o_clock(), 2, 0)) == ""
}

test "a tie goes to whoever has had fewer breaks at sunset, and then to whoever asked first" {
  var candidates: List<Candidate> = [candidate("ann", 20, asked_after: 1s), candidate("bo", 20)]
  expect waves(arrange(candidates, six_o_clock(), 1, 0)) == "bo:0 ann:1"
  candidates[1].history.add(0)
  expect waves(arrange(candidates, six_o_clock(), 1, 0)) == "ann:0 bo:1"
}

test "a place that's too late for someone's shift goes to the next in turn" {
  ends = ["18:01", "18:01", "18:20", "18:21", "18:20", "02:00", "18:40"]
  candidates = List.filled_by(ends.size, i => Candidate {
    ..candidate("{i}", 90 - i),
    hours: shift("12:00", ends[i]),
  })

  expect waves(arrange(candidates, six_o_clock(), 2, 0)) == "0:0 1:0 2:end 3:1 4:end 5:1 6:end"
  expect waves(arrange(candidates, six_o_clock(), 2, 2))
    == "0:end 1:end 2:end 3:end 4:end 5:2 6:end"
}

test "over a month the minutes stay within one evening's wait, and everyone gets a sunset" {
  (people, limit) = (each(1..=12), each(1..=4))
  var team = List.filled_by(people, i => candidate("{i}", 0))
  for _ in 0..30 {
    rota = arrange(team, six_o_clock(), limit, 0)
    for taken in rota.breaks {
      team[taken.person_id.to_int() else never].history.add((taken.turn.as_wave() else never) * 20)
    }

    waited = team.map(it => it.history.waited)
    expect (waited.max() else 0) - (waited.min() else 0) <= (people - 1) / limit * 20
  }

  expect team.all(it => it.history.at_sunset > 0)
}

test "a late request takes the first free place that hasn't left, and a late offer goes last" {
  rota = rota_of(2, [("ann", 0), ("bo", 0), ("cy", 1), ("di", 2), ("ed", 2), ("flo", 3)])
  expect rota.late_turn(:iftar, 0, :unset, six_o_clock()) == :wave(1)
  expect rota.late_turn(:iftar, 2, :unset, six_o_clock()) == :wave(3)
  expect rota.late_turn(:later, 0, :unset, six_o_clock()) == :wave(3)
  expect rota.late_turn(:later, 7, :unset, six_o_clock()) == :wave(7)

  until_seven = shift("10:00", "19:00")
  expect rota.late_turn(:iftar, 0, until_seven, six_o_clock()) == :wave(1)
  expect rota.late_turn(:later, 0, until_seven, six_o_clock()) == :end_of_shift(19 * 60)
}

test "a rota has nobody twice" {
  (ann, bo) =
    (Break { person_id: "ann", turn: :wave(0) }, Break { person_id: "bo", turn: :wave(0) })
  expect has_nobody_twice([ann, bo]) and not has_nobody_twice([ann, bo, ann.moved_to(:wave(1))])
}

test "a break that was saved before there were shifts keeps its wave" {
  saved = BreakV1 { person_id: "ann", wave: 2, is_late: true, moved_from: 1 }
  expect Break.upgrade(saved)
    == Break { person_id: "ann", turn: :wave(2), is_late: true, moved_from: Turn.wave(1) }
}
