// The first screen, where everyone asks for breaks and sees their own.
import icons { Icon }
import ../../src/my_breaks
import ./coming_days { ComingDays }
import ./layout { Shell }

view HomeScreen() at "/" in Shell {
  live overview = await Server.my_breaks.overview()

  if @overview is some(mine) {
    <title>"My breaks"</title>
    <ComingDays days={mine.days.filter(day => day.date >= mine.now.date)} today={mine.now.date}/>
  } else {
    <div class="empty">
      <Icon name={icons.moon_star}/>
      <h1>"You aren't at a desk yet"</h1>
      <p>"Ask your planner to add you to one. You can then ask for your iftar breaks here."</p>
    </div>
  }
}
