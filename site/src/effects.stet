// Asks a planner to confirm what a change would do to the published breaks.
import widgets/dialog
import ../../share/evening { clock }
import ../../share/names
import ../../src/confirming { Effect, Preview }
import ./wording

// This doesn't ask if nobody would be affected.
pub fn confirm_effects(preview: Preview) -> Bool {
  if preview.effects.is_empty() { return true }
  await dialog.confirm(
    "Change {preview.effects.size.with_noun("published break", "published breaks")}?",
    detail: preview.effects.map(line_for).join("\n"),
    accept: "Confirm",
    decline: "Go back",
  )
}

fn line_for(effect: Effect) -> Text {
  what = match effect.outcome {
    :comes_off => "comes off the sheet"
    :end_of_shift(minute) => "goes to End of shift, {clock(minute)}"
    :placed_at(minute) => "is placed afresh, at {clock(minute)}"
  }

  "{wording.short_date(effect.date)}: {names.isolated(effect.name)} {what}."
}
