// The planner's table of who is at work, for one desk at a time.
import icons { Icon }
import extra/data_table { DataTable }
import widgets/combobox { Option }
import ../../src/desks
import ../../src/roster { Roster }
import ./layout { Shell }
import ./roster_dialog { RosterDialog }
import ./wording

view RosterScreen(edit desk: Text = "") at "/roster" in Shell {
  live all_desks = await Server.desks.list()
  live shown = @all_desks.first_where(listed => listed.id == @desk) else @all_desks.first()

  <title>"Roster"</title>
  <header>
    <hgroup>
      <h1>"Roster"</h1>
      <p>"Only those who are at work at sunset get a break. No entry means all evening."</p>
    </hgroup>
    if @shown is some(shown) {
      <select aria-label="Desk" class="desk-choice" value={shown.id} on.change={@desk = value}>
        for listed in @all_desks {
          <option value={listed.id}>{listed.details.name}</option>
        }
      </select>
    }
  </header>
  if @shown is some(shown) {
    <DeskRoster key={shown.id} desk_id={shown.id}/>
  } else {
    <div class="empty"><p>"There are no desks yet."</p><a href="/desks">"Set up the desks"</a></div>
  }
}

view DeskRoster(desk_id: Str) {
  live roster = Server.roster.of_desk(desk_id)

  if @roster is some(roster) { <RosterTable roster={roster}/> }
}

view RosterTable(roster: Roster) {
  var shows_past = false
  var is_changing = false
  live coming = roster.dates.filter(date => date >= roster.today)
  live columns = [data_table.column("name", "Name")]
    + (if @shows_past { roster.dates } else { @coming }).map(
      date => data_table.column("{date}", wording.short_date(date), has_data: false)
    )
  live table =
    data_table.table(roster.rows, row => row.id, @columns, default_sort: "name", selectable: true)

  <DataTable
    table={@table}
    label="Roster"
    empty="Nobody works at this desk yet."
    cards={false}
    class="pin-first"
  >
    view cell(row, field) {
      if roster.dates.find_where(date => "{date}" == field) is some(column) {
        match row.hours.get(column) else :unset {
          :unset => <span class="muted" aria-label="No entry">"–"</span>
          :off => <span class="badge">"Off"</span>
          :shift(shift) => <span class="number">{shift.span()}</span>
        }
      } else {
        <span class="name">{row.name}</span>
      }
    }
    view filters() {
      if @coming.size < roster.dates.size {
        <label><input type="checkbox" checked={edit @shows_past}/>"Days that are over"</label>
      }
    }
    view buttons() {
      <button class="primary" disabled={@coming.is_empty()} on.click={@is_changing = true}>
        <Icon name={icons.pencil}/>"Set shifts"
      </button>
    }
  </DataTable>
  if @coming.is_empty() {
    <p class="muted">
      "Shifts are for days that have a sunset. " <a href="/days">"Add sunsets"</a>
    </p>
  }
  if @is_changing {
    <RosterDialog
      ticked={@table.rows_when_selected().map(row => Option { value: row.id, label: row.name })}
      first_date={@coming.first() else roster.today}
      on.save={@table.clear_selection()}
      on.close={@is_changing = false}
    />
  }
}
