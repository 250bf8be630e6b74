// Where a manager makes teams, and puts people in them.
import calls
import editing { Draft }
import icons { Icon }
import text_search
import widgets/combobox
import widgets/dialog
import ../../src/teams { Colleague, Directory, Team }
import ./layout { ManagerShell }
import ./team_views { TeamBadge }

view TeamsScreen() at "/teams" in ManagerShell {
  live directory = await Server.teams.directory()
  live unplaced = @directory.people.filter(person => person.team_id is none)

  <title>"Teams"</title>
  <header>
    <hgroup><h1>"Teams"</h1><p>"People in the same team are seated together."</p></hgroup>
    <form
      class="row"
      on.submit={
        _ = await Server.teams.add(form)
        form.reset()
      }
    >
      <div><input name="name" aria-label="New team" placeholder="New team's name" required/></div>
      <button class="primary">"Add team"</button>
    </form>
  </header>
  if @directory.teams.is_empty() {
    <p class="empty">"There are no teams yet. Add one, and then choose who is in it."</p>
  } else if not @unplaced.is_empty() {
    <p class="alert">"Not in a team yet: {@unplaced.map(person => person.name).join(", ")}"</p>
  }
  <div class="team-cards">
    for team in @directory.teams { <TeamCard team={team} directory={@directory}/> }
  </div>
}

view TeamCard(team: Team, directory: Directory) {
  live members = directory.people.filter(person => person.team_id == team.id)
  live decision = calls.deciding_on(team)
  var is_renaming = false

  fn delete() {
    is_sure = await dialog.confirm(
      "Delete {team.name}?",
      detail: "Its people keep their bookings, but are no longer seated together.",
      accept: "Delete it",
      is_destructive: true,
    )
    if is_sure { await Server.teams.remove(@decision.seen) }
  }

  <article class="card stack team-card team-{team.color}">
    if @is_renaming {
      <RenameForm team={team} on.close={@is_renaming = false}/>
    } else {
      <div class="row">
        <h2>{team.name}</h2>
        <small class="muted">{@members.size.with_noun("person", "people")}</small>
        <button
          class="ghost icon small end"
          aria-label="Rename {team.name}"
          data-tip="Rename"
          on.click={@is_renaming = true}
        >
          <Icon name={icons.pencil}/>
        </button>
        <button
          class="ghost icon small"
          aria-label="Delete {team.name}"
          data-tip="Delete"
          on.click={await delete()}
        >
          <Icon name={icons.trash_2}/>
        </button>
      </div>
    }
    <MemberPicker team={team} members={@members} directory={directory}/>
  </article>
}

view RenameForm(team: Team, on.close) {
  var draft = Draft.of(team.name)

  <form
    class="row"
    edits={edit @draft}
    key={team.id}
    on.submit={
      await Server.teams.rename(team.id, form)
      on.close()
    }
  >
    <div><input aria-label="Team name" value={edit @draft} required autofocus/></div>
    <button>"Save"</button>
    <button type="button" class="ghost" on.click={on.close()}>"Cancel"</button>
  </form>
}

fn as_option(person: Colleague) -> combobox.Option {
  combobox.Option { value: person.id, label: person.name }
}

view MemberPicker(team: Team, members: List<Colleague>, directory: Directory) {
  var search = ""
  live matches = directory.people.filter(person => text_search.contains(person.name, @search))

  // Only the difference is sent, so that two managers don't undo each other's work.
  fn save(chosen: [combobox.Option]) {
    (old_ids, new_ids) = (members.map(it => it.id), chosen.map(it => it.value))
    for id in new_ids.filter(it => not old_ids.has(it)) { Server.teams.add_member(team.id, id) }
    for id in old_ids.filter(it => not new_ids.has(it)) { Server.teams.remove_member(team.id, id) }
  }

  <combobox.MultiSelect
    aria-label="People in {team.name}"
    placeholder="Add…"
    chosen={members.map(as_option)}
    options={@matches.map(as_option)}
    no_options="Nobody else has that name."
    on.search={@search = value}
    on.change={save(value)}
  >
    view row(option) {
      team_id = directory.people.first_where(person => person.id == option.value)?.team_id
      <span>{option.label}</span>
      if directory.teams.first_where(it => it.id == team_id) is some(present) {
        <TeamBadge team={present}/>
      }
    }
  </combobox.MultiSelect>
}
