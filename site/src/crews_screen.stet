// Where an instructor sets out the crews and their stretches.
import calls
import editing { Draft }
import widgets/dialog
import ../../share/direction { isolated }
import ../../src/crews { ListedCrew }
import ../../src/state { Job }
import ./layout { DialogButtons, Field, Shell }
import ./stale_warning { StaleWarning }
import ./typed { NameList, Typed }

view CrewsScreen() at "/crews" in Shell {
  live all_crews = await Server.crews.list()
  live on_board = @all_crews.filter(crew => not crew.is_filed)
  live filed = @all_crews.filter(crew => crew.is_filed).reversed()

  <title>"Crews"</title>
  <article class="paper">
    <StaleWarning shown={@all_crews} ask_again={() => await Server.crews.list()}/>
    <header>
      <hgroup>
        <h1>"Crews"</h1>
        <p>"Give each crew a stretch, and then put " <a href="/people">"people"</a> " on it."</p>
      </hgroup>
    </header>
    <div class="columns">
      <section class="wide">
        <h2>"On the board"</h2>
        if @on_board.is_empty() { <p class="empty">"There are no crews on the board."</p> }
        <ul class="list">
          for crew in @on_board { <CrewRow crew={crew}/> }
        </ul>
      </section>
      <section>
        <h2>"Set out a stretch"</h2>
        <NewCrewForm/>
      </section>
    </div>
    if not @filed.is_empty() {
      <section>
        <h2>"Filed"</h2>
        <ul class="list">
          for crew in @filed { <FiledRow crew={crew}/> }
        </ul>
      </section>
    }
  </article>
}

view CrewRow(crew: ListedCrew) {
  live name = crew.job.name
  live decision = calls.deciding_on(crew)
  var is_editing = false

  <li>
    <CrewSummary crew={crew}/>
    <button class="small" aria-label="Edit {@name}" on.click={@is_editing = true}>"Edit"</button>
    <button
      class="small"
      aria-label="File {@name}"
      on.click={
        question = "File {isolated(@name)}?"
        if await dialog.confirm(question, detail: what_filing_does, accept: "File it") {
          await Server.crews.file(@decision.seen)
        }
      }
    >
      "File"
    </button>
    if @is_editing { <CrewEditor crew={crew} on.close={@is_editing = false}/> }
  </li>
}

const what_filing_does =
  "The crew leaves the board, and its members are taken off it. You can still read its sheet."

view FiledRow(crew: ListedCrew) {
  <li>
    <CrewSummary crew={crew}/>
    <button
      class="small"
      aria-label="Put back {crew.job.name}"
      on.click={await Server.crews.restore(crew.id)}
    >
      "Put back"
    </button>
  </li>
}

view CrewSummary(crew: ListedCrew) {
  <div class="crew-summary">
    <a href="/crews/{crew.id}"><Typed text={crew.job.name}/></a>
    <small>
      <Typed text={crew.job.stretch}/> " · {crew.job.planned.with_noun("course", "courses")}"
    </small>
    if crew.is_sample { <small>"Sample crew"</small> }
    if not crew.members.is_empty() { <small><NameList names={crew.members}/></small> }
  </div>
}

view NewCrewForm() {
  <form
    on.submit={
      _ = await Server.crews.add(form)
      form.reset()
    }
  >
    <Field label="Crew's name" name="name" required autocomplete="off"/>
    <Field label="Their stretch" name="stretch" required placeholder="Gate to the ash tree"/>
    <Field label="Courses to build" name="planned" inputmode="numeric" value="10" required/>
    <button class="primary">"Add crew"</button>
  </form>
}

view CrewEditor(crew: ListedCrew, on.close) {
  var draft = Draft.of(crew.job)

  <dialog.Dialog aria-label="Edit {crew.job.name}" on.close={on.close()}>
    <h2>"Edit " <Typed text={crew.job.name}/></h2>
    <form
      edits={edit @draft}
      key={crew.id}
      on.submit={
        await Server.crews.update(crew.id, form)
        on.close()
      }
    >
      <Field label="Name" value={edit @draft.name} required/>
      <Field label="Stretch" value={edit @draft.stretch} required/>
      <Field label="Courses planned" value={edit @draft.planned} inputmode="numeric" required/>
      <DialogButtons on.cancel={on.close()}>
        <button class="primary">"Save"</button>
      </DialogButtons>
    </form>
  </dialog.Dialog>
}
