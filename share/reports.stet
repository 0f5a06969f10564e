// What a screen shows of a wall, and the reports that a trainee makes from that.
import ./wall { Course, LastCorrections, Part, Wall }

// A wall as someone saw it. With the last two, one that has been lowered and rebuilt is different.
pub data Survey {
  key crew_id: Text,
  wall: Wall,
  last_strip: Int,
  last_corrections: LastCorrections,
}

// A trainee's word that a course is up. It names the course, and doesn't say "one more", so that a
// second report of the same work can be told from new work. `last_strip` is the crew's and
// `last_correction` is this part's, as the trainee saw them, so that a late report can't put back a
// course that has come down.
pub data Report { part: Part, course: Course, last_strip: Int, last_correction: Int }

// A trainee's word that a course is up on all three parts. It has the last correction of each,
// since a part that had the course when they looked may have lost it since.
pub data WholeReport { course: Course, last_strip: Int, last_corrections: LastCorrections }

pub fn WholeReport.for_part(self, part: Part) -> Report {
  last_correction = @last_corrections.line_for(part)
  Report { part, course: @course, last_strip: @last_strip, last_correction }
}

pub fn Survey.report(self, part: Part, course: Course) -> Report {
  @whole_report(course).for_part(part)
}

pub fn Survey.whole_report(self, course: Course) -> WholeReport {
  WholeReport { course, last_strip: @last_strip, last_corrections: @last_corrections }
}
