// A day's sheet, which a planner checks, publishes and changes.
import calls
import icons { Icon }
import time
import widgets/dialog
import widgets/toasts
import ../../share/evening { clock, midnight }
import ../../src/sheet_view { Sheet }
import ../../src/sheets { SheetPage }
import ./day_menu { DayMenu }
import ./desk_waves { DeskWaves }
import ./layout { Shell }
import ./wording

view SheetScreen(date: time.Date) at "/days/{date}" in Shell {
  live page = await Server.sheets.page(date)
  live sheet = @page.sheet
  live is_over = date < @page.now.date

  <title>"Sheet for {wording.short_date(date)}"</title>
  <header>
    <hgroup>
      <h1>{wording.long_date(date)}</h1>
      <p>
        if @sheet.is_published {
          <span class="status success">"Published"</span>
        } else if not @is_over {
          <span class="status warning">
            "Draft, which follows the requests until you publish it"
          </span>
        }
      </p>
    </hgroup>
    <div class="row screen-only">
      <DayLinks page={@page}/>
      if not @is_over { <DayMenu page={@page}/> }
      if @sheet.is_published {
        <button on.click={Window.print()}><Icon name={icons.printer}/>"Print"</button>
      } else if not @is_over {
        <PublishButton sheet={@sheet}/>
      }
    </div>
  </header>
  if @is_over and not @sheet.is_published {
    <p class="empty">"This sheet was never published, so nobody's waiting was counted."</p>
  } else {
    <Figures sheet={@sheet}/>
    if not @sheet.is_published { <DraftWarnings page={@page}/> }
    for desk in @sheet.desks { <DeskWaves desk={desk} page={@page}/> }
    if @sheet.desks.is_empty() {
      <div class="empty">
        <p>"Nobody works at a desk yet."</p><a href="/people">"Give people their desks"</a>
      </div>
    }
  }
}

view DayLinks(page: SheetPage) {
  if page.previous is some(date) {
    <a class="button ghost icon" href="/days/{date}" aria-label="Previous day">
      <Icon name={icons.chevron_left}/>
    </a>
  }
  if page.next is some(date) {
    <a class="button ghost icon" href="/days/{date}" aria-label="Next day">
      <Icon name={icons.chevron_right}/>
    </a>
  }
}

view PublishButton(sheet: Sheet) {
  live decision = calls.deciding_on(sheet)

  <button
    class="primary"
    on.click={
      detail = "Everyone will see their time. From then on, only a planner can change a break."
      if await dialog.confirm("Publish this sheet?", detail: detail, accept: "Publish") {
        await Server.sheets.publish(@decision.seen)
        toasts.show("Everyone can now see their time.", kind: :success)
      }
    }
  >
    "Publish sheet"
  </button>
}

fn last_wave(sheet: Sheet) -> Size? {
  sheet.desks.flat_map(desk => desk.places.filter_map(place => place.turn.as_wave())).max()
}

view Figures(sheet: Sheet) {
  live evening = sheet.evening
  live places = sheet.desks.flat_map(desk => desk.places)

  <dl class="stats">
    <div><dt>"Sunset"</dt><dd>{wording.sunset(@evening)}</dd></div>
    <div><dt>"Break length"</dt><dd>"{@evening.break_minutes} min"</dd></div>
    <div>
      <dt>"Leave at sunset"</dt>
      <dd>"{@places.count(place => place.turn == :wave(0))} of {@places.size}"</dd>
    </div>
    if @places.map(place => @evening.wait_until(place.turn)).max() is some(minutes) {
      <div><dt>"Longest wait"</dt><dd>"{minutes} min"</dd></div>
    }
    if last_wave(sheet) is some(wave) {
      <div><dt>"All back by"</dt><dd>{clock(@evening.end_of(wave))}</dd></div>
    }
  </dl>
}

view DraftWarnings(page: SheetPage) {
  live evening = page.sheet.evening

  if page.sheet.desks.any(
    desk => desk.places.any(place => @evening.over_at(place.turn) > midnight)
  ) {
    <p class="alert danger">"These waves run past midnight, so they can't be published."</p>
  }
  if @evening.next_wave(page.now.minutes_into(page.sheet.date)) > 0 {
    <p class="alert warning">"The sun has set, so this draft skips the waves that have left."</p>
  }
  if page.uncounted_day is some(date) {
    <p class="alert warning">
      "{wording.long_date(date)} isn't published yet, so its waiting isn't counted here."
    </p>
  }
}
