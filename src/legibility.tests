import calls { Edit }
import server/scenarios { anonymous, checkpoint }
import ../share/wall { Wall }
import ./account { mailed_code }
import ./account
import ./crews { ListedCrew, job_for }
import ./crews
import ./history { Entry }
import ./main { play }
import ./people { Person }
import ./state { Job }
import ./walls { Site, build, open_site, order_correction, order_strip }

test "no form takes text that shows nothing, or turns the words after it backward" with scenarios {
  play(() => {
    Site { ida, ann, gate, .. } = open_site()
    build(ann, gate, Wall { near: 1 })
    job = job_for("Gate")
    for text in ["\u{200e}", "\u{ad} \u{3164}", "ann\u{202e}"] {
      expect ann.send(Server.account.rename(Edit.of("ann", text))) fails e and e.kind is :invalid
      expect anonymous()
          .send(Server.account.join(text, "cy@example.com", "a-password", none)) fails e
        and e.kind is :invalid
      expect ida.send(Server.people.invite(text, "di@example.com", :trainee)) fails e
        and e.kind is :invalid
      expect order_strip(ida, gate, 0, text) fails e and e.kind is :invalid
      for spoiled in [Job { ..job, name: text }, Job { ..job, name: "Beck", stretch: text }] {
        expect ida.send(Server.crews.add(spoiled)) fails e and e.kind is :invalid
        expect ida.send(Server.crews.update(gate, Edit.of(job, spoiled))) fails e
          and e.kind is :invalid
      }
    }
  })
}

// Everywhere that someone can type what others will read.
type Box =
  | own_name
  | joining_name
  | invited_name
  | new_crew_name
  | new_stretch
  | edited_crew_name
  | edited_stretch
  | strip_reason
  | correction_reason

fn level_site() -> Site {
  site = open_site()
  build(site.ann, site.gate, Wall { near: 1, hearting: 1, far: 1 })
  site
}

fn Site.enter(self, box: Box, text: Text) {
  job = job_for("Gate")
  match box {
    :own_name => _ = @ann.send(Server.account.rename(Edit.of("ann", text)))
    :joining_name => {
      since = checkpoint()
      anonymous().send(Server.account.join(text, "cy@example.com", "a-password", none))
      code = mailed_code("cy", since)
      anonymous().send(Server.account.join(text, "cy@example.com", "a-password", code))
    }
    :invited_name => @ida.send(Server.people.invite(text, "di@example.com", :trainee))
    :new_crew_name => _ = @ida.send(Server.crews.add(job_for(text)))
    :new_stretch => _ = @ida.send(Server.crews.add(Job { ..job_for("Beck"), stretch: text }))
    :edited_crew_name => _ = @ida.send(Server.crews.update(@gate, Edit.of(job, job_for(text))))
    :edited_stretch =>
      _ = @ida.send(Server.crews.update(@gate, Edit.of(job, Job { ..job, stretch: text })))
    :strip_reason => order_strip(@ida, @gate, 0, text)
    :correction_reason => order_correction(@ida, @gate, :near, 0, text)
  }
}

// All that an instructor can read.
fn Site.contents(self) -> (List<Person>, List<ListedCrew>, List<Entry>) {
  (
    @ida.send(Server.people.list()),
    @ida.send(Server.crews.list()),
    @ida.send(Server.history.entries(@gate)),
  )
}

test "text with no letter or digit is refused everywhere, with the reason" with scenarios {
  play(() => {
    site = level_site()
    before = site.contents()
    for text in ["\u{fffc}", "\u{fffc} \u{2800}", "\u{1d159}", "\u{3164}", "\u{301}", "???"] {
      for box in Box.all {
        expect site.enter(box, text) fails e
          and "{e}".contains("needs at least one letter or digit that shows.")
      }
    }

    expect site.contents() == before
  })
}

test "one letter or digit is enough everywhere, in any script" with scenarios {
  box = each(Box.all)
  text = each("7", "Siân", "李", "محمد", "Gate 🐑")
  play(() => {
    site = level_site()
    site.enter(box, text)
    expect "{site.contents()}".contains(text)
  })
}

test "any script can be read, along with the invisible marks that it needs" {
  expect is_legible(
    each("Ann", " 7 ", "?", "Siân", "石垣", "דנה\u{200f}", "علی\u{200c}رضا", "👷\u{200d}♀\u{fe0f}")
  )
}

test "invisible characters can't be read, and nor can text that sets a direction" {
  expect not is_legible(
    each("", " \t", "\u{a0}", "\u{1}", "\u{200e}", "\u{3164}", "\u{2800}", "\u{fe0f}")
  )
  expect not is_legible("Ann{each('\u{202a}', '\u{202e}', '\u{2066}', '\u{2069}')}")
}
