// The form that invites someone, or adds them without an account.
import calls
import widgets/toasts
import ../../src/account { UserName }
import ../../src/desks { ListedDesk }
import ../../src/people
import ../../src/roles { Role }
import ./form_dialog { FormButtons, FormDialog }
import ./layout { Field }

fn add_person(name: UserName, email: Text?, desk_id: Text?, role: Role = :member) {
  if email is some(address) {
    if await Server.people.invite(name, address, role, desk_id) is :again {
      toasts.show("{name} was already invited, so we've sent a new link. Nothing else has changed.")
    }
  } else if role is :member {
    _ = await Server.people.add_without_account(name, desk_id)
  } else {
    fail calls.invalid("They need an email address to sign in with.", field: "email")
  }
}

pub view NewPersonDialog(all_desks: List<ListedDesk>, is_admin: Bool, on.close) {
  <FormDialog title="New person" on.close={on.close()}>
    <form
      on.submit={
        await add_person(form)
        on.close()
      }
    >
      <Field label="Their name" name="name" required autocomplete="off" autofocus/>
      <Field
        label="Their email"
        hint="We'll send an invitation. Leave it blank if you'll ask for their breaks yourself."
        aria-label="Their email"
        name="email"
        type="email"
        autocomplete="off"
      />
      <label>
        "Their desk"
        <select name="desk_id">
          <option value="">"No desk"</option>
          for desk in all_desks { <option value={desk.id}>{desk.details.name}</option> }
        </select>
      </label>
      if is_admin {
        <label>
          "Their role"
          <select name="role" aria-label="Their role">
            for role in Role.all { <option value={role}>{role.label}</option> }
          </select>
          <small>"An admin can demote or disable any other admin, including you."</small>
        </label>
      }
      <FormButtons accept="Add" on.cancel={on.close()}/>
    </form>
  </FormDialog>
}
