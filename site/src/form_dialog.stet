// The parts that every dialog with a form has.
import widgets/dialog
import ./layout { Field }

pub view FormDialog(title: Str, on.close, children: view()) {
  <dialog.Dialog aria-label={title} on.close={on.close()}>
    <div class="stack">
      <h2>{title}</h2>
      children()
    </div>
  </dialog.Dialog>
}

// A field that begins with a suggestion, and keeps it. A plain `value` would follow a colleague's
// change or the clock, and the form would then save something that nobody chose.
pub view SuggestedField(label: Str, suggestion: Str, ...input) {
  var opened_with = Text(suggestion)

  <Field label={label} value={@opened_with} .../>
}

// These go inside the form, so that Cancel can't be pressed while it's being saved.
pub view FormButtons(accept: Str, on.cancel) {
  <footer>
    <button type="button" on.click={on.cancel()}>"Cancel"</button>
    <button class="primary">{accept}</button>
  </footer>
}
