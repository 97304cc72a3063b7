// The planner's list of desks.
import calls
import editing { Draft }
import icons { Icon }
import extra/data_table
import widgets/dialog
import widgets/menus { Menu, MenuItem }
import ../../src/desks { DeskDetails, ListedDesk }
import ./form_dialog { FormButtons, FormDialog }
import ./layout { Field, Shell }

view DesksScreen() at "/desks" in Shell {
  live all_desks = await Server.desks.list()
  var is_adding = false

  <title>"Desks"</title>
  <header>
    <hgroup>
      <h1>"Desks"</h1>
      <p>"A desk is any post that has to stay covered, such as reception or the kitchen."</p>
    </hgroup>
    <button class="primary" on.click={@is_adding = true}>
      <Icon name={icons.plus}/>"Add a desk"
    </button>
  </header>
  <DeskTable all_desks={@all_desks}/>
  if @is_adding { <NewDeskDialog on.close={@is_adding = false}/> }
}

view DeskTable(all_desks: List<ListedDesk>) {
  live columns = [
    data_table.column("details.name", "Desk"),
    data_table.column("details.usual_limit", "May leave together"),
    data_table.column("headcount", "People"),
    data_table.actions_column("Actions"),
  ]
  live table = data_table.table(all_desks, desk => desk.id, @columns, is_paged: false)

  <data_table.Table table={@table} label="Desks" empty="No desks yet">
    view cell(desk, field) {
      if field == "actions" { <DeskMenu desk={desk}/> } else { {@table.cell_text(desk, field)} }
    }
  </data_table.Table>
}

view DeskMenu(desk: ListedDesk) {
  live name = desk.details.name
  live decision = calls.deciding_on(desk.details)
  var is_editing = false

  fn remove() {
    if await dialog.confirm("Remove {@name}?", accept: "Remove", is_destructive: true) {
      await Server.desks.remove(desk.id, @decision.seen)
    }
  }

  <Menu class="ghost icon" aria-label="More for {@name}">
    view label() { <Icon name={icons.ellipsis}/> }
    <MenuItem on.click={@is_editing = true}>"Edit…"</MenuItem>
    <MenuItem on.click={await remove()}>"Remove…"</MenuItem>
  </Menu>
  if @is_editing { <DeskEditor desk={desk} on.close={@is_editing = false}/> }
}

view NewDeskDialog(on.close) {
  var draft = Draft<DeskDetails>.blank()

  <FormDialog title="New desk" on.close={on.close()}>
    <form
      edits={edit @draft}
      key="new"
      on.submit={
        _ = await Server.desks.add(form)
        on.close()
      }
    >
      <DeskFields desk={edit @draft}/>
      <FormButtons accept="Add" on.cancel={on.close()}/>
    </form>
  </FormDialog>
}

view DeskEditor(desk: ListedDesk, on.close) {
  var draft = Draft.of(desk.details)

  <FormDialog title="Edit this desk" on.close={on.close()}>
    <form
      edits={edit @draft}
      key={desk.id}
      on.submit={
        await Server.desks.change(desk.id, form)
        on.close()
      }
    >
      <DeskFields desk={edit @draft}/>
      <FormButtons accept="Save" on.cancel={on.close()}/>
    </form>
  </FormDialog>
}

view DeskFields(edit desk: Draft<DeskDetails>) {
  <Field label="Name" value={edit @desk.name} required autofocus/>
  <Field label="How many may leave together" type="number" value={edit @desk.usual_limit} required/>
}
