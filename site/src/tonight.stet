// The card at the top of someone's own screen, which says when they go tonight.
import ../../share/evening { clock, Evening, Wave }
import ../../src/my_breaks { MyDay }
import ./wording

pub view Tonight(day: MyDay, minute: Int, desk_name: Str) {
  live evening = day.evening

  <div class="tonight">
    <div class="words">
      <p class="where">"{wording.long_date(day.date)} · {day.given?.desk_name else desk_name}"</p>
      if day.given is some(given) {
        <h1>"Your break " <time>{wording.span(@evening, given.wave)}</time></h1>
        <p class="news">
          "{wording.wait(@evening.wait_for(given.wave))}. {countdown(@evening, given.wave, minute)}"
        </p>
        if given.moved_from is some(wave) {
          <p class="moved">"The planner moved this from {clock(@evening.start_of(wave))}."</p>
        }
      } else {
        <h1>"Sunset " <time>{wording.sunset(@evening)}</time></h1>
        <p class="news">{without_break(day.is_published, has_asked: day.choice is not none)}</p>
      }
    </div>
    <Horizon sunset={wording.sunset(@evening)}/>
  </div>
}

table without_break(is_published: Bool, has_asked: Bool) -> Str {
  true  | _     => "You aren't on today's sheet, but you can still ask for a free place."
  false | true  => "You've asked for a break. Your time will be here once the sheet is published."
  false | false => "You haven't asked for a break today."
}

fn countdown(evening: Evening, wave: Wave, minute: Int) -> Text {
  if minute < evening.start_of(wave) {
    "Starts in {wording.length(evening.start_of(wave) - minute)}."
  } else if minute < evening.end_of(wave) {
    "It's your break now. Be back by {clock(evening.end_of(wave))}."
  } else {
    "Your break is over."
  }
}

view Horizon(sunset: Str) {
  <svg viewBox="0 0 240 110" role="img" aria-label="The sun sets at {sunset}">
    <circle class="sun" cx="120" cy="110" r="100" opacity=".1"/>
    <circle class="sun" cx="120" cy="110" r="78" opacity=".2"/>
    <circle class="sun" cx="120" cy="110" r="56"/>
    <path d="M218 6a13 13 0 1 0 13 19a11 11 0 0 1-13-19z" fill="#fff3d6"/>
    <text x="120" y="82" font-size="10">"Sunset"</text>
    <text x="120" y="101" font-size="19" font-weight="600">{sunset}</text>
  </svg>
}
