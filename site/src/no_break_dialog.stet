// The form that withdraws someone's own requests for a run of days.
import time
import widgets/toasts
import ../../src/requests
import ./form_dialog { FormButtons, FormDialog, SuggestedField }
import ./wording

pub view NoBreakDialog(today: time.Date, on.close) {
  fn withdraw(first_date: time.Date, last_date: time.Date) {
    answer = await Server.requests.withdraw_run(first_date, last_date)
    if answer.count == 0 {
      toasts.show("No requests were withdrawn.")
    } else {
      toasts.show(
        "{answer.count.with_noun("request was", "requests were")} withdrawn.",
        kind: :success,
      )
    }

    // This one stays until it's dismissed, since there's still something for them to do.
    if not answer.kept.is_empty() {
      kept_days = answer.kept.map(wording.short_date).join(", ")
      toasts.show(
        "You still have a published break on {kept_days}. Only a planner can change that.",
        kind: :warning,
        duration: 0s,
      )
    }

    await on.close()
  }

  <FormDialog title="No break for a run of days" on.close={on.close()}>
    <p class="muted">
      "This withdraws your requests and offers from the first day to the last, both included. "
      "Only a planner can change a break that's already published."
    </p>
    // Nothing is remembered of a run, so the device doesn't keep what's typed either.
    // allow(unchecked-edit): The fields only suggest today's date.
    <form data-never-store="" on.submit={await withdraw(form)}>
      <SuggestedField
        label="First day"
        name="first_date"
        type="date"
        suggestion="{today}"
        required
      />
      <SuggestedField label="Last day" name="last_date" type="date" suggestion="{today}" required/>
      <FormButtons accept="Withdraw" on.cancel={on.close()}/>
    </form>
  </FormDialog>
}
