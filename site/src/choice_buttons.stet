// The three answers that someone can give for a day.
import ../../src/rota { Choice }
import ./wording

// `about` tells a screen reader which day or person these are for.
pub view ChoiceButtons(about: Str, chosen: Choice?, on.choose: Choice?) {
  <div class="segmented choices" role="group" aria-label={about}>
    for choice in Choice.all {
      <button
        class="choice-{choice.name}"
        aria-label="{wording.choice(choice)}, {about}"
        aria-pressed={chosen == choice}
        on.click={await on.choose(choice)}
      >
        {wording.choice(choice)}
      </button>
    }
    <button
      aria-label="No break, {about}"
      aria-pressed={chosen is none}
      on.click={await on.choose(none)}
    >
      "No break"
    </button>
  </div>
}
