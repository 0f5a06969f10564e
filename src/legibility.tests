import calls { Edit }
import server/scenarios { anonymous }
import ../share/wall { Wall }
import ./account
import ./crews { job_for }
import ./crews
import ./main { play }
import ./people
import ./state { Job }
import ./walls { Site, build, open_site, order_strip }

test "no form takes text that shows nothing, or turns the words after it backward" with scenarios {
  play(() => {
    Site { ida, ann, gate, .. } = open_site()
    build(ann, gate, Wall { near: 1 })
    job = job_for("Gate")
    for text in ["\u{200e}", "\u{ad} \u{3164}", "ann\u{202e}"] {
      expect ann.send(Server.account.rename(Edit.of("ann", text))) fails e and e.kind is :invalid
      expect anonymous()
          .send(Server.account.join(text, "cy@example.com", "a-password", none)) fails e
        and e.kind is :invalid
      expect ida.send(Server.people.invite(text, "di@example.com", :trainee)) fails e
        and e.kind is :invalid
      expect order_strip(ida, gate, 0, text) fails e and e.kind is :invalid
      for spoiled in [Job { ..job, name: text }, Job { ..job, name: "Beck", stretch: text }] {
        expect ida.send(Server.crews.add(spoiled)) fails e and e.kind is :invalid
        expect ida.send(Server.crews.update(gate, Edit.of(job, spoiled))) fails e
          and e.kind is :invalid
      }
    }
  })
}

test "any script can be read, along with the invisible marks that it needs" {
  expect is_legible(
    each("Ann", " 7 ", "?", "Siân", "石垣", "דנה\u{200f}", "علی\u{200c}رضا", "👷\u{200d}♀\u{fe0f}")
  )
}

test "invisible characters can't be read, and nor can text that sets a direction" {
  expect not is_legible(
    each("", " \t", "\u{a0}", "\u{1}", "\u{200e}", "\u{3164}", "\u{2800}", "\u{fe0f}")
  )
  expect not is_legible("Ann{each('\u{202a}', '\u{202e}', '\u{2066}', '\u{2069}')}")
}
