// One crew's sheet. Its members record their courses here.
import icons { Icon }
import ../../share/direction { isolated }
import ../../share/wall { Part }
import ../../src/history
import ../../src/sheets { Sheet }
import ./correction_dialog { CorrectionDialog, Proposal, one_course_off }
import ./history_table { HistoryTable }
import ./layout { Shell }
import ./print_button { PrintButton }
import ./section { Section }
import ./stale_warning { StaleWarning }
import ./stamp { RubberStamp }
import ./strip_dialog { StripDialog }
import ./tally { Tally, WholeCourseButton }
import ./typed { NameList, Typed }
import ./wording

view SheetScreen(id: Text) at "/crews/{id}" in Shell {
  live sheet = await Server.sheets.sheet(id)
  live entries = await Server.history.entries(id)
  var is_stripping = false
  var correcting: Proposal? = none

  <title>{isolated(@sheet.job.name)}</title>
  <article class="paper">
    <StaleWarning
      shown={(@sheet, @entries)}
      ask_again={() => (await Server.sheets.sheet(id), await Server.history.entries(id))}
    />
    <header>
      <hgroup>
        <p class="caption">{caption_of(@sheet)}</p>
        <h1><Typed text={@sheet.job.name}/></h1>
        if @sheet.is_sample { <p class="muted">"Sample crew"</p> }
      </hgroup>
      <div class="row screen-only">
        <PrintButton/>
        if @sheet.may_lower and @sheet.top_courses.first() is some(top) {
          <button on.click={@correcting = one_course_off(@sheet, top.part)}>
            <Icon name={icons.pen_line}/>"Make a correction"
          </button>
          <button class="danger" on.click={@is_stripping = true}>
            <Icon name={icons.stamp}/>"Order a strip"
          </button>
        }
      </div>
    </header>
    <StateOfWall sheet={@sheet}/>
    <dl class="boxes">
      <div><dt>"Stretch"</dt><dd><Typed text={@sheet.job.stretch}/></dd></div>
      <div><dt>"Crew"</dt><dd><Members names={@sheet.members}/></dd></div>
    </dl>
    <h2>"History"</h2>
    <HistoryTable
      crew_id={id}
      entries={@entries}
      planned={@sheet.job.planned}
      may_flag={@sheet.may_record}
      may_answer={@sheet.may_lower}
      on.correct={@correcting = value}
    />
  </article>
  if @is_stripping {
    <StripDialog sheet={@sheet} on.close={@is_stripping = false}/>
  }
  if @correcting is some(offered) {
    <CorrectionDialog sheet={@sheet} offered={offered} on.close={@correcting = none}/>
  }
}

fn caption_of(sheet: Sheet) -> Text {
  if sheet.is_filed { return "Filed sheet" }
  if sheet.may_record { "Your crew's sheet" } else { "Crew's sheet" }
}

view Members(names: [Text]) {
  if names.is_empty() { "Nobody at present" } else { <NameList names={names}/> }
}

view StateOfWall(sheet: Sheet) {
  live wall = sheet.survey.wall
  live planned = sheet.job.planned

  <div class="state-of-wall">
    <div class="drawing"><Section wall={@wall} planned={@planned}/></div>
    <div class="result" role="status">
      <p class="caption">"Score"</p>
      <p class="score"><b>"{@wall.score()}"</b> " " <small>"of {@planned}"</small></p>
      <p class="progress" class.behind={not @wall.is_level()}>
        {wording.progress(@wall, @planned)}
      </p>
    </div>
    <div class="tallies">
      for part in Part.all key part { <Tally sheet={sheet} part={part}/> }
      <WholeCourseButton sheet={sheet}/>
    </div>
    if sheet.stamp is some(stamp) {
      <div class="latest-stamp"><RubberStamp stamp={stamp}/></div>
    }
  </div>
}
