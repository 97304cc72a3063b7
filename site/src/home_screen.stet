// The first screen, where everyone asks for breaks and sees their own.
import icons { Icon }
import ../../src/account
import ../../src/my_breaks
import ./coming_days { ComingDays }
import ./earlier_days { EarlierDays }
import ./layout { Shell }
import ./planner_home { PlannerHome }
import ./tonight { Tonight }

view HomeScreen() at "/" in Shell {
  live overview = await Server.my_breaks.overview()
  live me = await Server.account.me()

  if @overview is some(mine) {
    <title>"My breaks"</title>
    today = mine.now.date
    if mine.days.first_where(day => day.date == today) is some(day) {
      <Tonight day={day} minute={mine.now.minute} desk_name={mine.desk_name}/>
    }
    <div class="columns">
      <ComingDays days={mine.days.filter(day => day.date >= today)} now={mine.now}/>
      <EarlierDays days={mine.days.filter(day => day.date < today)}/>
    </div>
  } else if @me.is_planner {
    <PlannerHome/>
  } else {
    <div class="empty">
      <Icon name={icons.moon_star}/>
      <h1>"You aren't at a desk yet"</h1>
      <p>"Ask your planner to add you to one. You can then ask for your iftar breaks here."</p>
    </div>
  }
}
