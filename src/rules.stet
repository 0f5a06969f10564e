// The rules that every change has to follow, whichever mutation, job or sign-up made it. If one is
// broken, nothing is saved. `proved require` has `stet prove` show that no mutation can break it.
//
// Each group has a file: wall_rules.stet, sheet_rules.stet, crew_rules.stet, people_rules.stet and
// flag_rules.stet. The sheets' invariants are in true_sheets.stet.
part of state

pub State is saved_state.Stored {
  keeps_members = true
  keeps_jobs = true
  staff_role = Role.instructor.rank()  // The lowest rank for an export that takes `Staff`.

  fn rules(before: State, after: State, edit tx: Tx) {
    // A new table won't compile until it's listed here, so that it isn't left without a rule.
    State { names: _, crews: _, places: _, lines: _, flags: _ } = after

    keep_wall_rules(before, after, edit tx)
    keep_sheet_rules(before, after, edit tx)
    keep_crew_rules(before, after, edit tx)
    keep_people_rules(before, after, edit tx)
    keep_flag_rules(before, after, edit tx)

    // This one spans the groups. Their `proved require` lines only reach each mutation because this
    // function has one of its own.
    new_text_is_legible =
      tx.keeps_rule("what people type can be read", adds_only_legible_text(before, after))
    proved require new_text_is_legible
  }

  // A release also tests these on the rows that it starts with.
  fn invariants(before: State, after: State, edit checks: saved_state.Checks) {
    keep_people_invariants(before, after, edit checks)
    keep_sheet_invariants(before, after, edit checks)
    proved require if before.has_true_sheets() and checks.have_passed() { after.has_true_sheets() }
  }
}

// Nobody types a sample's words.
fn adds_only_legible_text(before: State, after: State) -> Bool {
  after.names.all_changes(before.names, (_, _, now) => now.map(name => is_legible(name)) != false)
    and after.crews.all_changes(before.crews, (_, was, now) => {
      job = now?.job else return true
      is_new_sample(was, now)
        or ((was?.job.name == job.name or is_legible(job.name))
          and (was?.job.stretch == job.stretch or is_legible(job.stretch)))
    })
    and after.lines.all_changes(before.lines, ((id, _), _, line) => {
      some(:stripped(_, reason) | :corrected(_, _, reason)) = line?.event else return true
      is_new_sample(before.crews.get(id), after.crews.get(id)) or is_legible(reason)
    })
}

// A sample crew arrives with a made-up history. From then on, it follows the same rules as the
// rest.
fn is_new_sample(was: Crew?, now: Crew?) -> Bool { was is none and now?.is_sample == true }
