import calls { Edit }
import server/scenarios { anonymous, checkpoint }
import ./account { mailed_code }
import ./crews { ListedCrew }
import ./history { Entry }
import ./main { play }
import ./people { Person }
import ./scenes { Site, job_for, order_correction, order_strip, site_at }
import ./state { Job }

test "no form takes text that shows nothing, or turns the words after it backward" with scenarios {
  play(() => {
    Site { ida, ann, gate, .. } = site_at(1, 0, 0)
    job = job_for("Gate")
    for text in ["\u{200e}", "\u{ad} \u{3164}", "ann\u{202e}"] {
      expect ann.send(Server.account.rename(Edit.of("ann", text))) fails e and e.kind is :invalid
      expect anonymous()
          .send(Server.account.join(text, "cy@example.com", "a-password", none)) fails e
        and e.kind is :invalid
      expect ida.send(Server.people.invite(text, "di@example.com", :trainee)) fails e
        and e.kind is :invalid
      expect order_strip(ida, gate, 0, text) fails e and e.kind is :invalid
      for spoiled in [Job { ..job, name: text }, Job { ..job, name: "Beck", stretch: text }] {
        expect ida.send(Server.crews.add(spoiled)) fails e and e.kind is :invalid
        expect ida.send(Server.crews.update(gate, Edit.of(job, spoiled))) fails e
          and e.kind is :invalid
      }
    }
  })
}

// Everywhere that someone can type what others will read.
type Box =
  | own_name
  | joining_name
  | invited_name
  | new_crew_name
  | new_stretch
  | edited_crew_name
  | edited_stretch
  | strip_reason
  | correction_reason

fn Site.enter(self, box: Box, text: Text) {
  job = job_for("Gate")
  match box {
    :own_name => _ = @ann.send(Server.account.rename(Edit.of("ann", text)))
    :joining_name => {
      since = checkpoint()
      anonymous().send(Server.account.join(text, "cy@example.com", "a-password", none))
      code = mailed_code("cy", since)
      anonymous().send(Server.account.join(text, "cy@example.com", "a-password", code))
    }
    :invited_name => @ida.send(Server.people.invite(text, "di@example.com", :trainee))
    :new_crew_name => _ = @ida.send(Server.crews.add(job_for(text)))
    :new_stretch => _ = @ida.send(Server.crews.add(Job { ..job_for("Beck"), stretch: text }))
    :edited_crew_name => _ = @ida.send(Server.crews.update(@gate, Edit.of(job, job_for(text))))
    :edited_stretch =>
      _ = @ida.send(Server.crews.update(@gate, Edit.of(job, Job { ..job, stretch: text })))
    :strip_reason => order_strip(@ida, @gate, 0, text)
    :correction_reason => order_correction(@ida, @gate, :near, 0, text)
  }
}

// All that an instructor can read.
fn Site.contents(self) -> (List<Person>, List<ListedCrew>, List<Entry>) {
  (@ida.send(Server.people.list()), @ida.send(Server.crews.list()), @entries())
}

test "text with no letter or digit is refused everywhere, with the reason" with scenarios {
  play(() => {
    site = site_at(1, 1, 1)
    before = site.contents()
    for text in ["\u{fffc}", "\u{fffc} \u{2800}", "\u{1d159}", "\u{3164}", "\u{301}", "???"] {
      for box in Box.all {
        expect site.enter(box, text) fails e
          and "{e}".contains("needs at least one letter or digit that shows.")
      }
    }

    expect site.contents() == before
  })
}

test "one letter or digit is enough everywhere, in any script" with scenarios {
  box = each(Box.all)
  text = each("7", "Siân", "李", "محمد", "Gate 🐑")
  play(() => {
    site = site_at(1, 1, 1)
    site.enter(box, text)
    expect "{site.contents()}".contains(text)
  })
}

// These are sorted by how they look, and not by Unicode's tables.
table Keystroke | text: Str   | is_read_out: Bool {
  latin         | "ß"         | true
  hebrew        | "ש"         | true
  chinese       | "石"        | true
  arabic_digit  | "٣"         | true
  ethiopic_one  | "፩"         | true
  space         | "\u{a0}"    | false
  dash          | "—"         | false
  sheep         | "🐑"        | false
  accent        | "\u{301}"   | false
  joiner        | "\u{200d}"  | false
  control       | "\u{1}"     | false
  private_use   | "\u{e000}"  | false
  lost_picture  | "\u{fffc}"  | false
  empty_braille | "\u{2800}"  | false
  empty_note    | "\u{1d159}" | false
  hangul_filler | "\u{ffa0}"  | false  // Unicode counts these three as letters.
  full_blank    | "\u{13441}" | false
  half_blank    | "\u{13442}" | false
}

test "text is saved just when it has a letter or a digit that shows" (
  box: Box,
  first: Keystroke,
  others: [Keystroke?; 2],
) with scenarios {
  keys = [first] + others.filter_map(key => key)
  text = keys.map(key => Text(key.text)).join("")
  if text.is_blank() { return }  // Its type refuses it, so no call can be made with it.
  play(() => {
    site = site_at(1, 1, 1)
    before = site.contents()
    is_saved = not (site.enter(box, text) fails _)
    expect is_saved == keys.any(key => key.is_read_out)
    expect is_saved == (site.contents() != before)
  })
}

test "a single character can be read just when it's a letter or a digit that shows" {
  key = each(Keystroke.all)
  expect is_legible(key.text) == key.is_read_out
}

test "any script can be read, along with the invisible marks that it needs" {
  expect is_legible(
    each("Ann", " 7 ", "Siân", "石垣", "דנה\u{200f}", "علی\u{200c}رضا", "Jo 👷\u{200d}♀\u{fe0f}")
  )
}

test "invisible characters can't be read, and nor can text that sets a direction" {
  expect not is_legible(
    each("", " \t", "\u{a0}", "\u{1}", "\u{200e}", "\u{3164}", "\u{2800}", "\u{fe0f}")
  )
  expect not is_legible("Ann{each('\u{202a}', '\u{202e}', '\u{2066}', '\u{2069}')}")
}
