// Showing a planner what a change would do to the published breaks, and saving it only if it does
// just what they confirmed.
import calls
import codec
import sha256
import time
import ./state { State }

// What happens to someone's break. A time is a minute of the day.
pub type Outcome = comes_off | end_of_shift(Int) | placed_at(Int)
pub data Effect { date: time.Date, person_id: Text, name: Text, outcome: Outcome }

// The planner confirms by sending back `digest`, since a month's effects may not fit in a request.
pub data Preview { effects: List<Effect>, digest: Text }

// Makes the change to a copy, so that it's worked out by the very code that would save it.
pub fn preview<E>(db: State, change: fn(edit State) -> List<Effect> fails E) -> Preview {
  var trial = copy db

  // allow(lost-edit): This is a dry run.
  effects = change(edit trial)
  Preview { digest: digest_of(effects), effects }
}

// `confirmed` is the preview's digest.
pub fn check_confirmed(effects: [Effect], confirmed: Str) {
  if digest_of(effects) != confirmed {
    fail calls.invalid(
      "This would now change other breaks than those you confirmed. Try again, and check the list."
    )
  }
}

// A change that affects nobody needs no confirming, so its digest is empty.
fn digest_of(effects: [Effect]) -> Text {
  if effects.is_empty() { return "" }
  lines = effects.map(effect => match effect.outcome {
    :comes_off => "{effect.date} {effect.person_id} off"
    :end_of_shift(minute) => "{effect.date} {effect.person_id} end {minute}"
    :placed_at(minute) => "{effect.date} {effect.person_id} wave {minute}"
  })

  codec.hex(sha256.sha256(lines.join("\n")))
}
