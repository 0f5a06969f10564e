// The helpers that scenes share. A scene usually starts like this:
//
//     play(() => {
//       site = site_at(3, 2, 2)
//       tab = open_sheet(site.ann, site.gate)
//
// The starter's own helpers are where Stet's guide says: `play` in main.tests, `joined` and
// `signed_in` in account.tests, and `invited` and `id_of` in people.tests.
import calls { Edit, Seen }
import test_tabs { BrowserTab, css, open_blank_tab }
import server/scenarios { TestClient }
import ../share/reports { Survey }
import ../share/wall { Course, Height, Part, Wall }
import ./account { joined, sign_in_by_form, signed_in }
import ./board { Standing }
import ./crews { ListedCrew }
import ./flags { FlagReceipt }
import ./history { Entry }
import ./people { invited }
import ./sheets
import ./state { CrewName, Job, Planned, Reason }
import ./walls { Receipt }

// ## Sites to start from

// Ida is the instructor. Ann and Bo are the Gate crew, whose wall is planned at 8 courses.
pub data Site { ida: TestClient, ann: TestClient, bo: TestClient, gate: Text }

// Gate's wall is bare. The shorter the set-up, the more orders a simulation tries.
pub fn open_site() -> Site {
  ida = signed_in("ida")
  gate = set_out(ida, "Gate")
  Site { ida, ann: crew_member("ann", gate), bo: crew_member("bo", gate), gate }
}

// Ann has recorded Gate's near face, then its hearting and then its far face, up to these heights.
pub fn site_at(near: Height, hearting: Height, far: Height) -> Site {
  site = open_site()
  build(site.ann, site.gate, Wall { near, hearting, far })
  site
}

// Jo is a second instructor. Cy is on Beck, which is level at 4. Di has no crew.
pub data Others { jo: TestClient, cy: TestClient, di: TestClient, beck: Text }

// Gate's wall on the busy site. Lines 1 to 6 are its near face, 7 to 11 its hearting, and 12 to 15
// its far face.
pub const as_built = Wall { near: 6, hearting: 5, far: 4 }

pub fn open_busy_site() -> (Site, Others) {
  site = site_at(as_built.near, as_built.hearting, as_built.far)
  beck = set_out(site.ida, "Beck")
  cy = crew_member("cy", beck)
  build(cy, beck, Wall { near: 4, hearting: 4, far: 4 })
  (site, Others { jo: invited("jo", :instructor).0, cy, di: joined("di"), beck })
}

// ## Crews

pub fn job_for(name: CrewName, planned: Planned = 8) -> Job {
  Job { name, stretch: "By the beck", planned }
}

// Returns the new crew's id.
pub fn set_out(instructor: TestClient, name: CrewName, planned: Planned = 8) -> Text {
  instructor.send(Server.crews.add(job_for(name, planned)))
}

pub fn replan(instructor: TestClient, crew_id: Str, planned: Planned) {
  job = listing_of(instructor, crew_id).job
  _ = instructor.send(Server.crews.update(crew_id, Edit.of(job, Job { ..job, planned })))
}

// Returns a new trainee, who is on this crew.
pub fn crew_member(name: Str, crew_id: Str) -> TestClient {
  (trainee, id) = invited(name)
  signed_in("ida").send(Server.people.place(id, crew_id))
  trainee
}

// A crew as the Crews screen shows it.
pub fn listing_of(instructor: TestClient, crew_id: Str) -> ListedCrew {
  instructor.send(Server.crews.list()).first_where(it => it.id == crew_id) else panic("not listed")
}

pub fn file_crew(instructor: TestClient, crew_id: Str) {
  instructor.send(Server.crews.file(Seen.of(listing_of(instructor, crew_id))))
}

// ## Changing a wall, and flagging it

// Reports a course from a screen that shows this.
pub fn lay_on(trainee: TestClient, seen: Survey, part: Part, course: Course) -> Receipt {
  trainee.send(Server.walls.record(seen.crew_id, seen.report(part, course)))
}

// Reports all of a course from a screen that shows this.
pub fn lay_whole(trainee: TestClient, seen: Survey, course: Course) -> Bool {
  trainee.send(Server.walls.record_whole(seen.crew_id, seen.whole_report(course)))
}

// Records each course that's missing, a part at a time.
pub fn build(trainee: TestClient, crew_id: Str, wanted: Wall) {
  seen = survey(trainee, crew_id)
  for part in Part.all {
    for course in seen.wall.height(part) + 1..=wanted.height(part) {
      expect lay_on(trainee, seen, part, course) == :counted
    }
  }
}

pub fn order_strip(instructor: TestClient, crew_id: Str, course: Height, reason: Reason = "Loose") {
  instructor.send(Server.walls.strip(Seen.of(survey(instructor, crew_id)), course, reason))
}

pub fn order_correction(
  instructor: TestClient,
  crew_id: Str,
  part: Part,
  course: Height,
  reason: Reason = "Wrong button",
) {
  instructor.send(Server.walls.correct(Seen.of(survey(instructor, crew_id)), part, course, reason))
}

pub fn flag(trainee: TestClient, crew_id: Str, line: Int) -> FlagReceipt {
  trainee.send(Server.flags.raise(crew_id, line))
}

// ## Asking the server

pub fn survey(viewer: TestClient, crew_id: Str) -> Survey {
  viewer.send(Server.sheets.sheet(crew_id)).survey
}

pub fn wall_of(viewer: TestClient, crew_id: Str) -> Wall { survey(viewer, crew_id).wall }

// A crew's row on the board.
pub fn standing_of(viewer: TestClient, crew_id: Str) -> Standing {
  viewer.send(Server.board.standings())?.first_where(it => it.id == crew_id) else panic("no row")
}

// Gate's history, newest first.
pub fn Site.entries(self) -> List<Entry> { @ida.send(Server.history.entries(@gate)) }

// ## Using the page

pub fn open_sheet(reader: TestClient, crew_id: Str) -> BrowserTab {
  reader.open_tab("/crews/{crew_id}")
}

// Any other tab is in American English.
pub fn open_british_tab(name: Str, address: Str) -> BrowserTab {
  tab = open_blank_tab(browser: "{name} in Britain")
  tab.set_language("en-GB")
  tab.visit(address)
  sign_in_by_form(tab, name, "a-password")
  tab
}

// `what` is the rest of a button's label, such as "course 1 of the near face" or "all of course 1".
pub fn record_on(tab: BrowserTab, what: Str) {
  tab.click("Record {what}")
  tab.click("Yes, record it")
}

pub fn sign_correction(tab: BrowserTab, reason: Str = "Wrong button") {
  tab.type("Reason", reason)
  tab.click("Sign the correction")
}

// ## Reading the page

pub fn says(tab: BrowserTab, words: Str) -> Bool { tab.screen().contains(words) }

// One column of the board or of a history, from the top.
pub fn column(tab: BrowserTab, name: Str) -> List<Text> { tab.texts(css("td.cell-{name}")) }

// The heights at the head of a sheet.
pub fn figures(tab: BrowserTab) -> List<Text> { tab.texts(css(".tally .figure")) }

// Each struck-out line's number and its note, from line 1 on.
pub fn strikes(tab: BrowserTab) -> List<Text> {
  (numbers, notes) = (tab.texts(css("tr:has(del) .cell-line")), tab.texts(css(".struck")))
  List.filled_by(notes.size, i => Text("{numbers[i]} {notes[i]}")).reversed()
}

// How many courses of the near face, the hearting and the far face are drawn with this class.
pub fn drawn(tab: BrowserTab, class: Str, inside: Str = ".cell-section") -> List<Int> {
  Part.all.map(part => tab.count(css("{inside} .part-{part.name}.{class}")))
}
