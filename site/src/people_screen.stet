// The admins' list of accounts. For anyone else the query is refused, and they get the error page.
import avatar { Avatar }
import icons { Icon }
import extra/data_table { column }
import widgets/menus
import widgets/toasts
import ../../share/job { Job }
import ../../src/people { Person }
import ./forms { Field, FormDialog, FormFooter }
import ./layout { Shell }

view PeopleScreen() at "/people" in Shell {
  live everyone = await Server.people.list()
  live columns = [
    column("name", "Name", also_shows: ["email"]),
    column("jobs", "Jobs", has_data: false),
    column("account", "Account", has_data: false),
    data_table.actions_column("Actions"),
  ]
  live table = data_table.table(@everyone, person => person.id, @columns, default_sort: "name")
  var is_inviting = false

  <title>"People"</title>
  <header>
    <hgroup>
      <h1>"People"</h1><p>"Tick each job that someone does. It takes effect at once."</p>
    </hgroup>
    <button class="primary" on.click={@is_inviting = true}>
      <Icon name={icons.plus}/>"Invite someone"
    </button>
  </header>
  <data_table.DataTable table={@table} label="People">
    view cell(person, field) {
      match field {
        "name" => <div class="row">
          <Avatar name={person.name}/>
          <div class="two-lines">{person.name}<small>{person.email}</small></div>
        </div>
        "jobs" => <div class="row jobs">
          for job in Job.all key job { <JobBox person={person} job={job}/> }
        </div>
        "account" => <AccountBadges person={person}/>
        else => if not person.is_you { <PersonMenu person={person}/> }
      }
    }
  </data_table.DataTable>
  if @is_inviting { <InviteDialog on.close={@is_inviting = false}/> }
}

view JobBox(person: Person, job: Job) {
  <label>
    <input
      type="checkbox"
      aria-label="{person.name}: {job.title}"
      checked={person.jobs.has(job)}
      on.change={await Server.people.set_job(person.id, job, checked)}
    />
    {job.title}
  </label>
}

view AccountBadges(person: Person) {
  <div class="badges">
    if person.is_disabled {
      <span class="badge danger">"Disabled"</span>
    } else if person.is_invited {
      <span class="badge warning">"Invited"</span>
    } else {
      <span class="badge">"Active"</span>
    }
    if person.is_admin { <span class="badge primary">"Admin"</span> }
  </div>
}

view PersonMenu(person: Person) {
  <menus.Menu class="ghost icon" aria-label="Manage {person.name}">
    view label() { <Icon name={icons.ellipsis}/> }
    <menus.MenuItem
      on.click={
        await Server.people.set_role(person.id, if person.is_admin { :member } else { :admin })
      }
    >
      if person.is_admin { "Remove as admin" } else { "Make an admin" }
    </menus.MenuItem>
    <menus.MenuItem on.click={await Server.people.set_disabled(person.id, not person.is_disabled)}>
      if person.is_disabled { "Enable account" } else { "Disable account" }
    </menus.MenuItem>
    if person.is_invited {
      <menus.MenuItem on.click={await Server.people.withdraw(person.id)}>
        "Withdraw invitation"
      </menus.MenuItem>
    }
  </menus.Menu>
}

view InviteDialog(on.close) {
  <FormDialog
    title="Invite someone"
    about="They'll get a link by email, to choose a password."
    on.close={on.close()}
  >
    <form
      on.submit={
        await Server.people.invite(form)
        toasts.show("Invitation sent", kind: :success)
        await on.close()
      }
    >
      <Field label="Their name" name="name" required autocomplete="off"/>
      <Field label="Their email" name="email" type="email" required autocomplete="off"/>
      <fieldset name="jobs">
        <legend>"Their jobs"</legend>
        for job in Job.all key job {
          <label>
            <input type="checkbox" name="jobs" value={job.name} aria-label="Invite as {job.name}"/>
            <span class="two-lines">{job.title}<small>{job.duties}</small></span>
          </label>
        }
      </fieldset>
      <FormFooter submit="Invite" on.close={on.close()}/>
    </form>
  </FormDialog>
}
