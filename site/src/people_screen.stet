// The instructor's list of accounts. For anyone else the query is refused, and they get the error
// page.
import icons { Icon }
import extra/data_table
import widgets/menus
import ../../share/direction { isolated }
import ../../src/crews { ListedCrew }
import ../../src/people { Person }
import ../../src/roles { Role }
import ./layout { Field, Shell }
import ./stale_warning { StaleWarning }
import ./typed { Typed }

const columns = [
  data_table.column("listed_as", "Name", also_shows: ["name", "email"]),
  data_table.column("role", "Role"),
  data_table.column("crew", "Crew", has_data: false),
  data_table.actions_column("Account"),
]

view PeopleScreen() at "/people" in Shell {
  live everyone = await Server.people.list()
  live all_crews = await Server.crews.list()
  live open_crews = @all_crews.filter(crew => not crew.is_filed)
  live table = data_table.table(@everyone, person => person.id, columns, default_sort: "listed_as")
  live waiting = @everyone.count(is_waiting)

  <title>"People"</title>
  <article class="paper">
    <StaleWarning
      shown={(@everyone, @all_crews)}
      ask_again={() => (await Server.people.list(), await Server.crews.list())}
    />
    <header>
      <hgroup>
        <h1>"People"</h1>
        <p>
          "Trainees can create their own accounts. They see nothing until you put them on a crew."
        </p>
      </hgroup>
    </header>
    if @waiting > 0 {
      <p class="alert warning">
        "{@waiting.with_noun("trainee isn't", "trainees aren't")} on a crew."
      </p>
    }
    <data_table.Search table={@table} dir="auto"/>
    <data_table.Table table={@table} label="People" class="people">
      view cell(person, field) {
        match field {
          "listed_as" => <div class="person">
            <Typed text={person.name}/>
            <small class="muted email"><Typed text={person.email}/></small>
          </div>
          "role" => <RoleLabel person={person}/>
          "crew" => <CrewPicker person={person} choices={@open_crews}/>
          else => if person.may_change { <AccountMenu person={person}/> }
        }
      }
    </data_table.Table>
    if @table.page_count > 1 { <data_table.Footer table={@table}/> }
    <section>
      <h2>"Invite someone"</h2>
      <InvitationForm/>
    </section>
  </article>
}

fn is_waiting(person: Person) -> Bool {
  person.role is :trainee and person.crew_id is none and not person.is_disabled
}

view RoleLabel(person: Person) {
  <span>
    {person.role.name}
    if person.is_invited { ", invited" }
    if person.is_disabled { ", disabled" }
  </span>
}

// The choice shows at once, and goes back if the server refuses it.
view CrewPicker(person: Person, choices: List<ListedCrew>) {
  live chosen = match Server.people.place.pending_for(person.id) {
    some(call) => call.crew_id else ""
    none => person.crew_id else ""
  }

  <select
    aria-label="{person.name}'s crew"
    disabled={person.is_disabled}
    value={@chosen}
    on.change={Server.people.place(person.id, if value == "" { none } else { value })}
  >
    <option value="">"No crew"</option>
    for crew in choices {
      <option value={crew.id}>{isolated(crew.job.name)}</option>
    }
  </select>
}

view AccountMenu(person: Person) {
  <menus.Menu class="ghost icon" aria-label="Change {person.email}">
    view label() { <Icon name={icons.ellipsis}/> }
    for role in Role.all.filter(it => it != person.role) key role {
      <menus.MenuItem on.click={await Server.people.set_role(person.id, role)}>
        "Make {role.name}"
      </menus.MenuItem>
    }
    <menus.MenuItem on.click={await Server.people.set_disabled(person.id, not person.is_disabled)}>
      if person.is_disabled { "Enable" } else { "Disable" }
    </menus.MenuItem>
    if person.is_invited {
      <menus.MenuItem on.click={await Server.people.withdraw(person.id)}>
        "Withdraw invitation"
      </menus.MenuItem>
    }
  </menus.Menu>
}

view InvitationForm() {
  <form
    on.submit={
      await Server.people.invite(form)
      form.reset()
    }
  >
    <div class="columns">
      <Field label="Their name" name="name" required autocomplete="off"/>
      <Field label="Their email" name="email" type="email" required autocomplete="off"/>
      <label>
        "Their role"
        <select name="role">
          for role in Role.all key role { <option value={role}>{role.name}</option> }
        </select>
      </label>
    </div>
    <div class="row">
      <button class="primary">"Invite"</button>
      <p class="muted">"An instructor can demote or disable any other, including you."</p>
    </div>
  </form>
}
