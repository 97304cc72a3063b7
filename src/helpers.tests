// What the scenes share.
import calls { ExportCall }
import test_tabs { BrowserTab, css }
import time
import server/scenarios { TestClient }
import ./desks { DeskDetails }

// The words that a call is refused with.
pub fn refusal<T: Owned>(client: TestClient, call: ExportCall<T>) -> Text {
  _ = client.send(call) catch error { return copy error.message }
  "It wasn't refused."
}

// The cells of a table's column, which are numbered from 1.
pub fn column(tab: BrowserTab, number: Int) -> List<Text> {
  tab.texts(css("tbody tr > :nth-child({number})"))
}

pub fn add_desk(planner: TestClient, name: Str, limit: Int) -> Text {
  planner.send(Server.desks.add(DeskDetails { name, usual_limit: limit }))
}

// A scene starts on 1 March 2027, at 13:00 on the hotel's clock.
pub fn march(day: Int) -> time.Date {
  time.Date.of(2027, 3, day) else panic("March has no such day")
}
