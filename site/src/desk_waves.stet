// One desk's part of a sheet, with a card for each wave.
import ../../share/evening { clock, Wave }
import ../../src/sheet_view { DeskSheet, Place, Sheet }
import ../../src/sheets { SheetPage }
import ./break_menu { BreakMenu }
import ./day_menu { LimitEditor }
import ./name { Name }
import ./requests_dialog { RequestsDialog }

pub view DeskWaves(desk: DeskSheet, page: SheetPage) {
  live waves = desk.places.filter_map(place => place.turn.as_wave())
  live shift_ends =
    desk.places.filter_map(place => if place.turn is :end_of_shift(end) { some(end) } else { none })

  <section class="desk" aria-label={desk.name}>
    <header>
      <hgroup>
        <h2>{desk.name}</h2>
        <p>"{desk.limit} may leave at a time"</p>
      </hgroup>
      if page.sheet.date >= page.now.date { <DeskButtons desk={desk} sheet={page.sheet}/> }
    </header>
    <div class="stack">
      if not desk.places.is_empty() {
        <ol class="waves">
          if (@waves.min(), @waves.max()) is (some(first), some(last)) {
            for wave in first..=last { <WaveCard wave={wave} desk={desk} page={page}/> }
          }
          for end in Set.of(@shift_ends.sorted()) { <EndCard end={end} desk={desk} page={page}/> }
        </ol>
      } else if desk.unplaced.is_empty() and desk.off_duty.is_empty() {
        <p class="muted">"Nobody here has asked for a break."</p>
      } else {
        <p class="muted">"Nobody here has a break."</p>
      }
      if not desk.unplaced.is_empty() { <UnplacedList desk={desk}/> }
      if not desk.off_duty.is_empty() { <OffDutyList desk={desk}/> }
    </div>
  </section>
}

view UnplacedList(desk: DeskSheet) {
  <div class="apart unplaced screen-only">
    <h3>"Asked and on duty, but without a place"</h3>
    <ul>
      for person in desk.unplaced.sorted_by(it => it.name[..]) { <li>{person.name}</li> }
    </ul>
  </div>
}

view OffDutyList(desk: DeskSheet) {
  <div class="apart off-duty screen-only">
    <h3>"Asked, but not on duty at sunset"</h3>
    <ul>
      for person in desk.off_duty.sorted_by(it => it.name[..]) {
        <li><Name name={person.name}/> " " <small>{person.shift_span else "Off"}</small></li>
      }
    </ul>
  </div>
}

view DeskButtons(desk: DeskSheet, sheet: Sheet) {
  var is_asking = false
  var is_setting_limit = false

  <div class="row screen-only">
    <button class="small" aria-label="Enter requests at {desk.name}" on.click={@is_asking = true}>
      "Requests"
    </button>
    <button
      class="small"
      aria-label="Change the limit at {desk.name}"
      on.click={@is_setting_limit = true}
    >
      "Limit"
    </button>
    if @is_asking {
      <RequestsDialog sheet={sheet} desk={desk} on.close={@is_asking = false}/>
    }
    if @is_setting_limit {
      <LimitEditor date={sheet.date} desk={desk} on.close={@is_setting_limit = false}/>
    }
  </div>
}

view WaveCard(wave: Wave, desk: DeskSheet, page: SheetPage) {
  live evening = page.sheet.evening
  live places = desk.places.filter(place => place.turn == :wave(wave))

  <li class="wave">
    <h3 class="sky-{min(wave, 4)}">
      <time>{clock(@evening.start_of(wave))}</time>
      <small>
        if wave == 0 { "Sunset" } else { "+{@evening.wait_for(wave)} min" }
      </small>
    </h3>
    <ul>
      for place in @places { <PlaceRow place={place} desk={desk} page={page}/> }
      if @places.size < desk.limit {
        <li class="free">{(desk.limit - @places.size).with_noun("free place", "free places")}</li>
      }
    </ul>
  </li>
}

// Those whose shifts end in this minute, before their turn would come.
view EndCard(end: Size, desk: DeskSheet, page: SheetPage) {
  <li class="wave">
    <h3 class="shift-end"><time>{clock(end)}</time><small>"End of shift"</small></h3>
    <ul>
      for place in desk.places if place.turn == :end_of_shift(end) {
        <PlaceRow place={place} desk={desk} page={page}/>
      }
    </ul>
  </li>
}

view PlaceRow(place: Place, desk: DeskSheet, page: SheetPage) {
  <li class="place">
    <PlaceText place={place}/>
    if page.sheet.is_published and page.sheet.date >= page.now.date {
      <BreakMenu place={place} desk={desk} page={page}/>
    }
  </li>
}

// The printed sheet goes on a wall, so it has only names and times.
view PlaceText(place: Place) {
  <div>
    <b>{place.name}</b>
    <div class="reasons screen-only">
      <small>"Has waited {place.waited} min"</small>
      if place.is_late { <span class="badge">"Late"</span> }
      if place.is_moved { <span class="badge primary">"Moved"</span> }
      if place.has_offered { <span class="badge warning">"Offered"</span> }
    </div>
  </div>
}
