// Where an instructor sets out the crews and their stretches.
import editing { Draft }
import widgets/dialog
import ../../src/crews { ListedCrew }
import ../../src/state { Job }
import ./layout { Field, Shell }

view CrewsScreen() at "/crews" in Shell {
  live all_crews = await Server.crews.list()

  <title>"Crews"</title>
  <header>
    <hgroup>
      <h1>"Crews"</h1>
      <p>"Give each crew a stretch, and then put " <a href="/people">"people"</a> " on it."</p>
    </hgroup>
  </header>
  <div class="columns">
    <section class="wide">
      <h2>"On the board"</h2>
      if @all_crews.is_empty() { <p class="empty">"There are no crews on the board."</p> }
      <ul class="list">
        for crew in @all_crews { <CrewRow crew={crew}/> }
      </ul>
    </section>
    <section>
      <h2>"Set out a stretch"</h2>
      <NewCrewForm/>
    </section>
  </div>
}

view CrewRow(crew: ListedCrew) {
  live job = crew.job
  var is_editing = false

  <li>
    <div>
      <a href="/crews/{crew.id}">{@job.name}</a>
      <small>"{@job.stretch} · {@job.planned.with_noun("course", "courses")}"</small>
    </div>
    <button class="small" aria-label="Edit {@job.name}" on.click={@is_editing = true}>
      "Edit"
    </button>
    if @is_editing { <CrewEditor crew={crew} on.close={@is_editing = false}/> }
  </li>
}

view NewCrewForm() {
  <form
    on.submit={
      _ = await Server.crews.add(form)
      form.reset()
    }
  >
    <Field label="Crew's name" name="name" required autocomplete="off"/>
    <Field label="Their stretch" name="stretch" required placeholder="Gate to the ash tree"/>
    <Field label="Courses to build" name="planned" inputmode="numeric" value="10" required/>
    <button class="primary">"Add crew"</button>
  </form>
}

view CrewEditor(crew: ListedCrew, on.close) {
  var draft = Draft.of(crew.job)

  <dialog.Dialog aria-label="Edit {crew.job.name}" on.close={on.close()}>
    <h2>"Edit {crew.job.name}"</h2>
    <form
      edits={edit @draft}
      key={crew.id}
      on.submit={
        await Server.crews.update(crew.id, form)
        on.close()
      }
    >
      <Field label="Name" value={edit @draft.name} required/>
      <Field label="Stretch" value={edit @draft.stretch} required/>
      <Field label="Courses planned" value={edit @draft.planned} inputmode="numeric" required/>
      <footer>
        <button type="button" on.click={on.close()}>"Cancel"</button>
        <button class="primary">"Save"</button>
      </footer>
    </form>
  </dialog.Dialog>
}
