// How long someone has waited so far, which decides their place.
import ../../src/my_breaks { MyDay }
import ./minutes_bar { MinutesBar }
import ./wording

pub view EarlierDays(days: List<MyDay>) {
  live waits = days.reversed()
    .filter_map(day => day.given.map(given => (day.date, day.evening.wait_until(given.turn))))
  live longest = @waits.map(wait => wait.1).max() else 0

  <section>
    <hgroup>
      <h2>"You've waited {@waits.sum(wait => wait.1)} min so far"</h2>
      <p>
        "At each desk, whoever has waited most goes nearest to sunset. Minutes that you offer count too."
      </p>
    </hgroup>
    <ul class="waits">
      for (date, minutes) in @waits key date {
        <li>
          <span>{wording.short_date(date)}</span>
          <MinutesBar minutes={minutes} longest={@longest}/>
        </li>
      }
    </ul>
  </section>
}
