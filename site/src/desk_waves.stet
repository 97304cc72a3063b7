// One desk's part of a sheet, with a card for each wave.
import ../../share/evening { clock, Wave }
import ../../src/sheets { DeskSheet, Place, SheetPage }
import ./break_menu { BreakMenu }
import ./requests_dialog { RequestsDialog }

pub view DeskWaves(desk: DeskSheet, page: SheetPage) {
  live waves = desk.places.map(place => place.wave)
  var is_entering_requests = false

  <section class="desk" aria-label={desk.name}>
    <header>
      <hgroup>
        <h2>{desk.name}</h2>
        <p>"{desk.limit} may leave at a time"</p>
      </hgroup>
      if page.sheet.date >= page.now.date {
        <button
          class="small screen-only"
          aria-label="Enter requests at {desk.name}"
          on.click={@is_entering_requests = true}
        >
          "Requests"
        </button>
      }
    </header>
    if (@waves.min(), @waves.max()) is (some(first), some(last)) {
      <ol class="waves">
        for wave in first..=last { <WaveCard wave={wave} desk={desk} page={page}/> }
      </ol>
    } else {
      <p class="muted">"Nobody here has asked for a break."</p>
    }
  </section>
  if @is_entering_requests {
    <RequestsDialog sheet={page.sheet} desk={desk} on.close={@is_entering_requests = false}/>
  }
}

view WaveCard(wave: Wave, desk: DeskSheet, page: SheetPage) {
  live evening = page.sheet.evening
  live places = desk.places.filter(place => place.wave == wave)

  <li class="wave">
    <h3 class="sky-{min(wave, 4)}">
      <time>{clock(@evening.start_of(wave))}</time>
      <small>
        if wave == 0 { "Sunset" } else { "+{@evening.wait_for(wave)} min" }
      </small>
    </h3>
    <ul>
      for place in @places {
        <li class="place">
          <PlaceText place={place}/>
          if page.sheet.is_published and page.sheet.date >= page.now.date {
            <BreakMenu place={place} desk={desk} page={page}/>
          }
        </li>
      }
      if @places.size < desk.limit {
        <li class="free">{(desk.limit - @places.size).with_noun("free place", "free places")}</li>
      }
    </ul>
  </li>
}

// The printed sheet goes on a wall, so it has only names and times.
view PlaceText(place: Place) {
  <div>
    <b>{place.name}</b>
    <div class="reasons screen-only">
      <small>"Has waited {place.waited} min"</small>
      if place.is_late { <span class="badge">"Late"</span> }
      if place.is_moved { <span class="badge primary">"Moved"</span> }
      if place.has_offered { <span class="badge warning">"Offered"</span> }
    </div>
  </div>
}
