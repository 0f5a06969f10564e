import test_tabs { css }
import server/scenarios
import ./account { joined, signed_in }
import ./main { play }
import ./people { id_of }
import ../share/wall { Wall }
import ./board
import ./scenes {
  column, file_crew, job_for, open_british_tab, open_site, order_strip, set_out, site_at,
}
import ./state { CrewName }

test "an instructor sets out a crew, and edits it" with scenarios, test_tabs {
  play(() => {
    tab = signed_in("ida").open_tab("/")
    tab.click("Crews")
    tab.type("Crew's name", "Gate")
    tab.type("Their stretch", "Gate to the ash")
    tab.type("Courses to build", "31")
    tab.click("Add crew")
    expect tab.is_visible("Plan from 1 to 30 courses.")
    tab.type("Courses to build", "12")
    tab.click("Add crew")
    expect tab.is_visible("Gate to the ash · 12 courses") and tab.value("Crew's name") == ""

    tab.click("Edit Gate")
    tab.type("Courses planned", "1")
    tab.click("Save")
    expect tab.is_visible("Gate to the ash · 1 course") and tab.count(css("dialog")) == 0
  })
}

test "two crews on the board can't have the same name" with scenarios {
  play(() => {
    ida = signed_in("ida")
    (_, beck) = (set_out(ida, "Gate"), set_out(ida, "Beck"))
    taken = "There's already a crew called Gate on the board."
    expect set_out(ida, " gATE") fails e and e.message == taken
    renaming = Server.crews.update(beck, Edit.of(job_for("Beck"), job_for("Gate")))
    expect ida.send(renaming) fails e and e.message == taken
  })
}

test "a second space doesn't make a crew's name a new one" with scenarios {
  play(() => {
    ida = signed_in("ida")
    _ = set_out(ida, "Top Gate")
    expect set_out(ida, "Top  Gate") fails e
      and e.message == "There's already a crew called Top Gate on the board."
  })
}

test "a character that draws nothing doesn't make a crew's name a new one" with scenarios {
  play(() => {
    ida = signed_in("ida")
    _ = set_out(ida, "Gate")
    for name in ["Gate\u{fffc}", "Gate\u{2800}", "Gate \u{1d159}"] {
      expect set_out(ida, name) fails e
        and e.message == "There's already a crew called Gate on the board."
    }
  })
}

type Gap = Int where 0 <= it <= 4
type Speck = Int where 0 <= it <= 8

// One way to type a name of two words. Only the second word changes how it reads.
data Spelling { is_beck: Bool, is_shouted: Bool, gap: Gap, speck: Speck, speck_follows_gap: Bool }

fn Spelling.typed(self) -> CrewName {
  gaps: [Str] = [" ", "  ", "\t", "\u{a0}", " \u{2009}"]
  specks: [Str] = [
    "",
    "\u{ad}",
    "\u{200b}",
    "\u{200e}",
    "\u{feff}",
    "\u{2800}",
    "\u{fffc}",
    "\u{1d159}",
    "\u{13441}",
  ]
  (gap, speck, word) = (gaps[@gap], specks[@speck], if @is_beck { "Beck" } else { "Gate" })
  name: Text = if @speck_follows_gap { "Top{gap}{speck} {word}" } else { "To{speck}p{gap}{word}" }
  if @is_shouted { name.upper_ascii() } else { name }
}

test "a name is taken just when it reads the same as another on the board" (
  first: Spelling,
  second: Spelling,
) with scenarios {
  play(() => {
    (ida, is_taken) = (signed_in("ida"), first.is_beck == second.is_beck)
    filed = set_out(ida, second.typed())
    file_crew(ida, filed)
    (_, stile) = (set_out(ida, first.typed()), set_out(ida, "Stile"))
    renaming = Edit.of(job_for("Stile"), job_for(second.typed()))
    is_refused = match each(0, 1, 2) {
      0 => set_out(ida, second.typed()) fails _
      1 => ida.send(Server.crews.update(stile, renaming)) fails _
      else => ida.send(Server.crews.restore(filed)) fails _
    }

    expect is_refused == is_taken
  })
}

test "an edit from an old screen doesn't undo a newer one" with scenarios {
  play(() => {
    ida = signed_in("ida")
    id = set_out(ida, "Gate")
    _ = ida.send(Server.crews.update(id, Edit.of(job_for("Gate"), job_for("Gate", 12))))
    expect ida.send(Server.crews.update(id, Edit.of(job_for("Gate"), job_for("Stile")))) fails _
    expect ida.send(Server.crews.list())[0].job == job_for("Gate", 12)
  })
}

test "a trainee can't set out or edit a crew" with scenarios {
  play(() => {
    (ann, id) = (joined("ann"), set_out(signed_in("ida"), "Gate"))
    expect set_out(ann, "Ann's") fails e and e.kind is :forbidden
    editing = Server.crews.update(id, Edit.of(job_for("Gate"), job_for("Gate", 1)))
    expect ann.send(editing) fails e and e.kind is :forbidden
  })
}

// ## Filing

test "a filed crew leaves the board, keeps its history, and can be put back"
    with scenarios, test_tabs {
  play(() => {
    site = site_at(2, 0, 0)
    tab = site.ida.open_tab("/crews")
    expect tab.is_visible("ann, bo")
    tab.click("File Gate")
    tab.click("File it")
    expect site.ida.send(Server.board.standings())?.size == 0
    expect site.ann.send(Server.board.standings()) is none

    tab.click("Gate")
    expect tab.is_visible("Filed sheet") and not tab.is_visible("Order a strip")
    expect column(tab, "entry") == ["Near face, course 2", "Near face, course 1"]

    tab.click("People")
    expect tab.count(css("option", text: "Gate")) == 0

    tab.click("Crews")
    tab.click("Put back Gate")
    expect site.ida.send(Server.board.standings())?.first()?.wall == Wall { near: 2 }
  })
}

test "crews are listed in the order that they were set out, and filed ones in reverse"
    with scenarios, test_tabs {
  play(() => {
    site = open_site()
    for name in ["Yew", "Ash", "Stile", "Beck"] { _ = set_out(site.ida, name) }
    tab = open_british_tab("ida", "/crews")
    for name in ["Beck", "Yew", "Stile"] {
      tab.click("File {name}")
      tab.click("File it")
    }

    (on_board, filed) = (css(".wide .crew-summary a"), css(".paper > section .crew-summary a"))
    expect tab.texts(on_board) == ["Gate", "Ash"] and tab.texts(filed) == ["Beck", "Stile", "Yew"]
    tab.click("Put back Yew")
    expect tab.texts(on_board) == ["Gate", "Yew", "Ash"] and tab.texts(filed) == ["Beck", "Stile"]
  })
}

test "a filed crew can't be stripped, edited or joined" with scenarios {
  play(() => {
    site = site_at(2, 0, 0)
    file_crew(site.ida, site.gate)
    filed = "That crew's sheet has been filed."
    expect order_strip(site.ida, site.gate, 0) fails e and e.message == filed
    editing = Server.crews.update(site.gate, Edit.of(job_for("Gate"), job_for("Stile")))
    expect site.ida.send(editing) fails e and e.message == filed
    joining = Server.people.place(id_of(site.ida, "ann"), site.gate)
    expect site.ida.send(joining) fails e and e.message == filed
  })
}

test "the next course can reuse a filed crew's name" with scenarios {
  play(() => {
    ida = signed_in("ida")
    old_gate = set_out(ida, "Gate")
    file_crew(ida, old_gate)
    _ = set_out(ida, "Gate")
    expect ida.send(Server.crews.restore(old_gate)) fails e and e.message.contains("already a crew")
  })
}
