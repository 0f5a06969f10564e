// The table on the site return, with a row for each crew.
import extra/data_table
import ../../share/wall { Part, Wall }
import ../../src/board { Standing }
import ./form_columns { drawn_column, one_page }
import ./section { Section }
import ./stamp { RubberStamp }
import ./typed { NameList, Typed }
import ./wording

const columns = [
  drawn_column("place", "Place"),
  drawn_column("crew", "Crew and stretch"),
  drawn_column("section", "Section"),
  drawn_column("near", "Near"),
  drawn_column("hearting", "Hearting"),
  drawn_column("far", "Far"),
  drawn_column("score", "Score"),
  drawn_column("remarks", "Remarks"),
]

pub view BoardTable(standings: List<Standing>) {
  live table =
    data_table.table(standings, standing => standing.id, columns, query: one_page(standings.size))

  <data_table.Table table={@table} label="Standings" class="ruled standings" cards={false}>
    view cell(standing, field) { <StandingCell standing={standing} field={field}/> }
  </data_table.Table>
}

view StandingCell(standing: Standing, field: Str) {
  live wall = standing.wall

  if Part.from_name(field) is some(part) {
    <PartHeight wall={@wall} part={part}/>
  } else {
    match field {
      "place" => <span class="place">{wording.place(standing.place)}</span>
      "crew" => <CrewHeading standing={standing}/>
      "section" => <Section wall={@wall} planned={standing.job.planned}/>
      "score" => <span class="score">
        <b>"{@wall.score()}"</b><small>" of {standing.job.planned}"</small>
      </span>
      else => <Remarks standing={standing}/>
    }
  }
}

view CrewHeading(standing: Standing) {
  <div class="crew-heading">
    <div class="row">
      <a class="row-link" href="/crews/{standing.id}"><Typed text={standing.job.name}/></a>
      if standing.is_own { <span class="badge primary own">"Your crew"</span> }
    </div>
    <span><Typed text={standing.job.stretch}/></span>
    if standing.is_sample { <small class="muted">"Sample crew"</small> }
    if not standing.members.is_empty() {
      <small class="muted"><NameList names={standing.members}/></small>
    }
  </div>
}

view PartHeight(wall: Wall, part: Part) {
  <span class="height" class.lagging={wall.is_held_back_by(part)}>"{wall.height(part)}"</span>
}

view Remarks(standing: Standing) {
  <div class="remarks">
    <p class="progress" class.behind={not standing.wall.is_level()}>
      {wording.progress(standing.wall, standing.job.planned)}
    </p>
    if not standing.flagged.is_empty() {
      <div class="flagged">
        for laid in standing.flagged { <p>"Flagged: {laid.part.noun}, course {laid.course}"</p> }
      </div>
    }
    if standing.stamp is some(stamp) { <RubberStamp stamp={stamp}/> }
  </div>
}
