import calls { Seen }
import tasks
import test_tabs { BrowserTab, css }
import server/scenarios { anonymous, kill, start, wait }
import ./account { joined }
import ./helpers { ask, fasting_at, march, open_hotel, refusal, staff_at }
import ./main { play }
import ./my_breaks
import ./sheets

fn choices(tab: BrowserTab) -> List<Text> { tab.texts(css(".coming [aria-pressed=true]")) }

test "staff choose day by day, or ask for all the open days at once" with scenarios, test_tabs {
  play(() => {
    tab = staff_at(open_hotel().spa, "ann").open_tab("/")
    expect tab.texts(css(".coming small")) == ["Sunset 18:20", "Sunset 18:21", "Sunset 18:22"]
    tab.click("Can go later, Tue 2 Mar")
    expect choices(tab) == ["No break", "Can go later", "No break"]
    tab.click("Iftar on all 2 open days")
    expect choices(tab) == ["At iftar", "Can go later", "At iftar"]
    tab.resize(360, 740)
    expect not tab.overflows_horizontally(css(".coming"))
    tab.click("No break, Today")
    expect choices(tab) == ["No break", "Can go later", "At iftar"]
  })
}

test "nobody asks for a day that's over, or that has no sunset" with scenarios {
  play(() => {
    ann = staff_at(open_hotel().spa, "ann")
    expect refusal(ann, Server.requests.ask(march(9), :iftar)) == "That day has no sheet."
    wait(11h)
    expect refusal(ann, Server.requests.ask(march(1), :iftar))
      == "That day is over, so it can't change."
    ann.send(Server.requests.ask_for_open_days())
    mine = ann.send(Server.my_breaks.overview()) else never
    expect mine.days.map(day => day.choice is not none) == [false, true, true]
  })
}

test "a stranger who joins sees nothing, and can't ask" with scenarios, test_tabs {
  play(() => {
    (_, stranger) = (open_hotel(), joined("mal"))
    asking = Server.requests.ask(march(1), :iftar)
    expect stranger.open_tab("/").is_visible("You aren't at a desk yet")
    expect stranger.send(Server.my_breaks.overview()) is none
    expect refusal(stranger, asking) == "Only someone who works at a desk can have a break."
    expect anonymous().send(asking) fails e and e.kind is :signed_out
  })
}

// ## Late requests

test "a late request moves nobody, even if it's from whoever has waited most"
    with scenarios, test_tabs {
  play(() => {
    hotel = open_hotel()
    (_, bo) = (fasting_at(hotel.spa, "ann"), staff_at(hotel.spa, "bo"))
    ask(bo, 1, :iftar)
    hotel.publish(1)
    hotel.publish(2)

    tab = bo.open_tab("/")
    tab.click("Ask late for iftar, Tue 2 Mar")
    tab.set_network(each(:ok, :lost_request(1), :lost_reply(1)))
    tab.click("Join the sheet")
    wait(45s)
    expect tab.texts(css(".coming time")) == ["18:40–19:00", "18:41–19:01"]
    expect not tab.has_text(css("body"), "only a planner can change")
    expect hotel.times(2) == "ann 18:21, bo 18:41" and hotel.place(2, "bo").is_late
  })
}

test "someone can join a published sheet with an offer to go last" with scenarios, test_tabs {
  play(() => {
    hotel = open_hotel()
    hotel.publish(1)
    tab = staff_at(hotel.spa, "ann").open_tab("/")
    expect tab.is_visible("You aren't on today's sheet, but you can still ask for a free place.")
    for step in ["Go last, Today", "Join the sheet"] { tab.click(step) }
    expect hotel.place(1, "ann").has_offered
  })
}

test "a late request isn't given a time that has gone, or one past midnight" with scenarios {
  play(() => {
    hotel = open_hotel()
    hotel.publish(1)
    (ann, bo) = (staff_at(hotel.kitchen, "ann"), staff_at(hotel.kitchen, "bo"))
    wait(5h + 41m)
    ask(ann, 1, :iftar)
    wait(5h)
    expect refusal(bo, Server.requests.ask(march(1), :iftar))
      == "There's no free place left before midnight."
    expect hotel.times(1) == "ann 19:00" and hotel.place(1, "ann").wave == 2
  })
}

test "of four who ask at once for the last place at sunset, one gets it" with scenarios {
  play(() => {
    hotel = open_hotel()
    _ = fasting_at(hotel.kitchen, "ann")
    late = ["bo", "cy", "di", "ed"].map(name => staff_at(hotel.kitchen, name))
    hotel.publish(1)
    simulate(only: [], () => { _ = tasks.map_index(late.size, i => ask(late[i], 1, :iftar)) })
    expect hotel.sheet(1).desks[0].places.map(place => place.wave) == [0, 0, 1, 1, 2]
    expect hotel.place(1, "ann").wave == 0
  })
}

test "a request that races with publishing is never lost" with scenarios {
  play(() => {
    hotel = open_hotel()
    (_, bo) = (fasting_at(hotel.spa, "ann"), staff_at(hotel.spa, "bo"))
    racing = [
      hotel.planner.new_call(Server.sheets.publish(Seen.of(hotel.sheet(1)))),
      bo.new_call(Server.requests.ask(march(1), :iftar)),
    ]

    simulate(only: [], () => { _ = tasks.map_index(2, i => racing[i].send()) })
    expect hotel.times(1) == "ann 18:20, bo 18:40"
    expect hotel.sheet(1).is_published == hotel.place(1, "bo").is_late
  })
}

test "a late request gets one break, through crashes and a failing disk" with scenarios {
  play(() => {
    hotel = open_hotel()
    ann = staff_at(hotel.spa, "ann").with_header("idempotency-key", "late")
    hotel.publish(1)
    asking = Server.requests.ask(march(1), :iftar)
    _ = simulate(() => ann.post_call(asking))
    kill()
    start([])
    ann.send(asking)
    expect hotel.times(1) == "ann 18:20"
  })
}
