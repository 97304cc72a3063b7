// The first screen for a planner who has no desk of their own.
import ../../src/days { Calendar }
import ../../src/desks { ListedDesk }
import ./dusk_card { DuskCard }
import ./wording

pub view PlannerHome() {
  live calendar = Server.days.calendar()
  live all_desks = Server.desks.list()

  if @calendar is some(calendar) and @all_desks is some(all_desks) {
    <NextSheet calendar={calendar}/>
    <SetUp
      all_desks={all_desks}
      days_left={calendar.days.count(day => day.date >= calendar.today)}
    />
  }
}

view NextSheet(calendar: Calendar) {
  live today = calendar.days.first_where(day => day.date == calendar.today)
  live next_draft =
    calendar.days.first_where(day => day.date >= calendar.today and not day.is_published)

  <DuskCard sunset={@today.map(day => wording.sunset(day.evening))}>
    <p class="where">{wording.long_date(calendar.today)}</p>
    if @next_draft is some(draft) {
      <h1>"Next to publish " <time>{wording.day_name(draft.date, calendar.today)}</time></h1>
    } else {
      <h1 class="greeting">"Ramadan Kareem"</h1>
      <p class="news">"No sheet is waiting to be published."</p>
    }
    <div class="row">
      if @next_draft is some(draft) {
        <a class="button" href="/days/{draft.date}">"Check the draft"</a>
      }
      if @today?.is_published == true {
        <a class="button" href="/days/{calendar.today}">"Today's sheet"</a>
      }
    </div>
  </DuskCard>
}

view SetUp(all_desks: List<ListedDesk>, days_left: Int) {
  live headcount = all_desks.sum(desk => desk.headcount)

  <div class="columns">
    <div class="card stack">
      <h2>{all_desks.size.with_noun("desk", "desks")}</h2>
      <p class="muted">"First, say how many people may leave each desk together."</p>
      <a href="/desks">"Set up the desks"</a>
    </div>
    <div class="card stack">
      <h2>"{@headcount.with_noun("person", "people")} at desks"</h2>
      <p class="muted">"Then invite your staff, or let them join and give each a desk."</p>
      <a href="/people">"Add people"</a>
    </div>
    <div class="card stack">
      <h2>"{days_left.with_noun("day", "days")} to come"</h2>
      <p class="muted">"Last, paste the sunsets, and staff can start asking for breaks."</p>
      <a href="/days">"Enter sunsets"</a>
    </div>
  </div>
}
