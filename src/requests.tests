import test_tabs { BrowserTab, css }
import server/scenarios { anonymous, wait }
import ./account { joined }
import ./helpers { march, open_hotel, refusal, staff_at }
import ./main { play }
import ./my_breaks

fn choices(tab: BrowserTab) -> List<Text> { tab.texts(css(".coming [aria-pressed=true]")) }

test "staff choose day by day, or ask for all the open days at once" with scenarios, test_tabs {
  play(() => {
    tab = staff_at(open_hotel().spa, "ann").open_tab("/")
    expect tab.texts(css(".coming small")) == ["Sunset 18:20", "Sunset 18:21", "Sunset 18:22"]
    tab.click("Can go later, Tue 2 Mar")
    expect choices(tab) == ["No break", "Can go later", "No break"]
    tab.click("Iftar on all 2 open days")
    expect choices(tab) == ["At iftar", "Can go later", "At iftar"]
    tab.click("No break, Today")
    expect choices(tab) == ["No break", "Can go later", "At iftar"]
  })
}

test "nobody asks for a day that's over, or that has no sunset" with scenarios {
  play(() => {
    ann = staff_at(open_hotel().spa, "ann")
    expect refusal(ann, Server.requests.ask(march(9), :iftar)) == "That day has no sheet."
    wait(11h)
    expect refusal(ann, Server.requests.ask(march(1), :iftar))
      == "That day is over, so it can't change."
    ann.send(Server.requests.ask_for_open_days())
    mine = ann.send(Server.my_breaks.overview()) else never
    expect mine.days.map(day => day.choice is not none) == [false, true, true]
  })
}

test "a stranger who joins sees nothing, and can't ask" with scenarios, test_tabs {
  play(() => {
    (_, stranger) = (open_hotel(), joined("mal"))
    asking = Server.requests.ask(march(1), :iftar)
    expect stranger.open_tab("/").is_visible("You aren't at a desk yet")
    expect stranger.send(Server.my_breaks.overview()) is none
    expect refusal(stranger, asking) == "Only someone who works at a desk can have a break."
    expect anonymous().send(asking) fails e and e.kind is :signed_out
  })
}
