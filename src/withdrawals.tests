import calls { ExportCall, Seen }
import tasks
import test_tabs { BrowserTab, css }
import server/scenarios { becomes_true, kill, start, TestClient, wait }
import ../share/hours { shift }
import ./helpers {
  ask, choices, fasting_at, Hotel, invited, joined, march, open_hotel, refusal, wait_until,
}
import ./main { play }
import ./my_breaks
import ./sheets

// Ann, Bo and Cy work at the spa, and asked for iftar on every day, in that order.
fn spa_of_three() -> (Hotel, TestClient, TestClient, TestClient) {
  hotel = open_hotel()
  [ann, bo, cy] = ["ann", "bo", "cy"].map(name => fasting_at(hotel.spa, name)) else never
  (hotel, ann, bo, cy)
}

fn withdrawing(first_day: Int, last_day: Int) -> ExportCall<Withdrawal> {
  Server.requests.withdraw_run(march(first_day), march(last_day))
}

fn withdrew(count: Size, kept_days: [Int] = []) -> Withdrawal {
  Withdrawal { count, kept: kept_days.map(march) }
}

fn days_asked(person: TestClient) -> List<Int> {
  mine = person.send(Server.my_breaks.overview()) else panic("they have no desk")
  mine.days.filter(day => day.choice is not none).map(day => Int(day.date.day))
}

fn choose_run(tab: BrowserTab, first_day: Int, last_day: Int) {
  tab.click("No break for a run of days")
  tab.type("First day", "{march(first_day)}")
  tab.type("Last day", "{march(last_day)}")
}

test "a run withdraws each request in it, for good, and then has none to withdraw" with scenarios {
  play(() => {
    (hotel, ann, _, _) = spa_of_three()
    expect ann.send(withdrawing(2, 3)) == withdrew(2)
    if each(false, true) {
      kill()
      start([])
    }

    expect hotel.times(1) == "ann 18:20, bo 18:40, cy 19:00"
    expect hotel.times(2) == "bo 18:21, cy 18:41" and days_asked(ann) == [1]
    expect ann.send(withdrawing(2, 3)) == withdrew(0)
  })
}

test "a day in a run earns no minutes, and loses none from before it" with scenarios {
  play(() => {
    (hotel, _, _, cy) = spa_of_three()
    hotel.publish(1)
    expect cy.send(withdrawing(2, 2)) == withdrew(1)
    hotel.publish(2)
    expect hotel.times(2) == "bo 18:21, ann 18:41"
    expect hotel.times(3) == "cy 18:22, ann 18:42, bo 19:02"
    expect ["cy", "ann", "bo"].map(name => hotel.place(3, name).waited) == [40, 20, 20]
  })
}

test "a run takes in offers and days off, and leaves the roster alone" with scenarios {
  play(() => {
    (hotel, _, bo, _) = spa_of_three()
    ask(bo, 2, :later)
    hotel.set_hours(["bo"], :off, first_day: 3, last_day: 3)
    if each(false, true) { hotel.publish(3) }
    expect hotel.off_duty(3) == ["bo"]

    expect bo.send(withdrawing(2, 31)) == withdrew(2) and days_asked(bo) == [1]
    expect hotel.off_duty(3).is_empty()
    expect hotel.hours_at_spa("bo")[2] == Hours.off
  })
}

test "asking again after a run goes behind those who have already asked" with scenarios {
  play(() => {
    (hotel, ann, _, _) = spa_of_three()
    expect ann.send(withdrawing(1, 3)) == withdrew(3)
    ask(ann, 2, :iftar)
    expect hotel.times(2) == "bo 18:21, cy 18:41, ann 19:01"
    ann.send(Server.requests.ask_for_open_days())
    expect hotel.times(1) == "bo 18:20, cy 18:40, ann 19:00" and days_asked(ann) == [1, 2, 3]
  })
}

test "a run needs a desk, dates in order and no day that's over" with scenarios {
  play(() => {
    (hotel, ann, bo, _) = spa_of_three()
    expect ann.send(withdrawing(10, 12)) == withdrew(0)
    expect refusal(ann, withdrawing(3, 2)) == "The last day is before the first."
    ask(bo, 1, none)
    wait_until("00:00", day: 2)
    for person in [ann, bo] {
      expect refusal(person, withdrawing(1, 3))
        == "2027-03-01 is over, so its requests can't change."
    }

    expect days_asked(ann) == [1, 2, 3] and days_asked(bo) == [2, 3]

    hotel.set_desk("ann", none)
    for person in [ann, joined("mal"), hotel.planner] {
      for (first_day, last_day) in [(2, 3), (10, 12), (1, 3)] {
        expect refusal(person, withdrawing(first_day, last_day))
          == "Only someone who works at a desk can have a break."
      }
    }
  })
}

test "a run can cover every date there is, until the hotel's midnight" with scenarios {
  play(() => {
    ann = fasting_at(open_hotel().spa, "ann")
    (first, last) = (time.Date.of(0, 1, 1) else never, time.Date.of(9999, 12, 31) else never)
    wait_until("23:59")
    expect ann.send(Server.requests.withdraw_run(first, last)) == withdrew(3)
  })
}

test "a run leaves a published break, even a planner's own, and withdraws the rest" with scenarios {
  play(() => {
    hotel = open_hotel()
    (ann, _) = invited("ann", each(:member, :planner), desk_id: hotel.spa)
    hotel.add_fasting(hotel.spa, ["bo"])
    ann.send(Server.requests.ask_for_open_days())
    (end, times) = each(("23:00", "bo 18:20, ann 18:40"), ("18:30", "bo 18:20, ann ends 18:30"))
    hotel.set_hours(["ann"], shift("10:00", end))
    hotel.publish(1)

    expect ann.send(withdrawing(1, 3)) == withdrew(2, kept_days: [1])
    expect hotel.times(1) == times and days_asked(ann) == [1]
    expect hotel.times(2) == "bo 18:21" and hotel.times(3) == "bo 18:22"
  })
}

test "when runs race with publishing, each person is told just what became of their break"
    with scenarios {
  play(() => {
    (hotel, ann, bo, _) = spa_of_three()
    publishing = Server.sheets.publish(Seen.of(hotel.sheet(1)))
    replies = simulate(only: [], () => tasks.map_index(3, i => {
      if i < 2 { return some([ann, bo][i].send(withdrawing(1, 3))) }
      _ = hotel.planner.post_call(publishing)
      none
    }))

    (told, times) = if hotel.sheet(1).is_published {
      (withdrew(2, kept_days: [1]), "ann 18:20, bo 18:40, cy 19:00")
    } else {
      (withdrew(3), "cy 18:20")
    }

    expect replies[0] == told and replies[1] == told
    expect hotel.times(1) == times and hotel.times(2) == "cy 18:21"
  })
}

test "a run is withdrawn whole or not at all, through crashes and a failing disk" with scenarios {
  play(() => {
    ann = fasting_at(open_hotel().spa, "ann")
    retrying = ann.with_header("idempotency-key", "run")
    _ = simulate(() => retrying.post_call(withdrawing(1, 3)))
    kill()
    start([])
    expect days_asked(ann) == [1, 2, 3] or days_asked(ann).is_empty()
    expect retrying.send(withdrawing(1, 3)) == withdrew(3) and days_asked(ann).is_empty()
  })
}

test "the screen says how many were withdrawn, even if the first reply is lost"
    with scenarios, test_tabs {
  play(() => {
    tab = fasting_at(open_hotel().spa, "ann").open_tab("/")
    choose_run(tab, 2, 3)
    tab.set_network(each(:ok, :lost_request(1), :lost_reply(1)))
    tab.click("Withdraw")
    expect becomes_true(45s, () => tab.is_visible("2 requests were withdrawn."))
    expect choices(tab) == ["At iftar", "No break", "No break"]
    expect not tab.is_visible("Withdraw") and not tab.screen().contains("You still have")

    choose_run(tab, 2, 3)
    tab.click("Withdraw")
    expect tab.is_visible("No requests were withdrawn.")
    tab.click("Iftar on all 2 open days")
    expect choices(tab) == ["At iftar", "At iftar", "At iftar"]
  })
}

test "the screen says why a run is refused, and names the published breaks that stay"
    with scenarios, test_tabs {
  play(() => {
    (hotel, ann, _, _) = spa_of_three()
    for day in [1, 2] { hotel.publish(day) }
    tab = ann.open_tab("/")
    choose_run(tab, 3, 2)
    tab.click("Withdraw")
    expect tab.is_visible("The last day is before the first.") and days_asked(ann) == [1, 2, 3]

    tab.type("First day", "2027-03-01")
    tab.type("Last day", "2027-03-03")
    tab.click("Withdraw")
    expect tab.is_visible("1 request was withdrawn.")
    wait(1m)
    expect tab.is_visible(
      "You still have a published break on Mon 1 Mar, Tue 2 Mar. Only a planner can change that."
    )
    expect tab.texts(css(".coming time")) == ["18:20–18:40", "19:01–19:21"]
    expect choices(tab) == ["No break"]
  })
}
