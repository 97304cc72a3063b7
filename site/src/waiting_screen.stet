// The planner's table of who has waited how long.
import extra/data_table { DataTable }
import ../../src/waiting
import ./layout { Shell }
import ./minutes_bar { MinutesBar }

view WaitingScreen() at "/waiting" in Shell {
  live tallies = await Server.waiting.tallies()
  live longest = @tallies.map(tally => tally.history.waited).max() else 0
  live columns = [
    data_table.column("name", "Name"),
    data_table.column("desk_name", "Desk", filter: true),
    data_table.column("history.breaks", "Breaks"),
    data_table.column("history.at_sunset", "At sunset"),
    data_table.column("history.waited", "Waited", width: 340),
  ]
  live table =
    data_table.table(@tallies, tally => tally.id, @columns, default_sort: "-history.waited")

  <title>"Waiting"</title>
  <header>
    <hgroup>
      <h1>"Waiting"</h1>
      <p>"Minutes from sunset to each break, over all of this Ramadan's published sheets."</p>
    </hgroup>
  </header>
  <DataTable table={@table} label="Waiting" empty="Nobody works at a desk yet.">
    view cell(tally, field) {
      if field == "history.waited" {
        <MinutesBar minutes={tally.history.waited} longest={@longest}/>
      } else {
        {@table.cell_text(tally, field)}
      }
    }
  </DataTable>
}
