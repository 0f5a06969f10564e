// A plain model of the whole site, written from NOTES.md, for the random days in model.tests. It
// keeps a list of each wall's stones, and calls none of the server's code.
import ../share/wall { Part }

pub type Person = ann | bo | cy | ida  // Ida is the instructor.

// Who really signed, and the name that they had then.
pub data Signer { person: Person, name: Text }

pub data Stone { part: Part, course: Int, author: Signer, line: Int }
pub data Order { course: Int, reason: Text, author: Signer, line: Int }
pub data Correction { part: Part, course: Int, reason: Text, author: Signer, line: Int }
pub data Flag { author: Signer, answerer: Signer? = none, is_open: Bool = true }

pub data ModelCrew {
  id: Text,
  name: Text,
  planned: Int,
  is_filed: Bool = false,
  stones: List<Stone> = [],
  fallen: List<(Stone, Int)> = [],  // Each has the line of the order that took it down.
  orders: List<Order> = [],
  corrections: List<Correction> = [],
  flags: Map<Int, Flag> = Map(),  // by line
}

pub fn ModelCrew.height(self, part: Part) -> Int { @stones.count(stone => stone.part == part) }
pub fn ModelCrew.heights(self) -> List<Int> { Part.all.map(part => @height(part)) }
pub fn ModelCrew.top(self) -> Int { @stones.map(stone => stone.course).max() else 0 }

pub fn ModelCrew.line_count(self) -> Int {
  @stones.size + @fallen.size + @orders.size + @corrections.size
}

pub fn ModelCrew.times_corrected(self, part: Part) -> Int {
  @corrections.count(it => it.part == part)
}

// The stones whose flags are open, lowest line first.
pub fn ModelCrew.flagged(self) -> List<Stone> {
  @stones.filter(stone => @flags.get(stone.line)?.is_open == true).sorted_by(stone => stone.line)
}

pub fn ModelCrew.stone(self, part: Part, course: Int) -> Stone? {
  @stones.first_where(stone => stone.part == part and stone.course == course)
}

pub fn ModelCrew.score(self) -> Int {
  var whole = 0
  while Part.all.all(part => @stone(part, whole + 1) is not none) { whole += 1 }
  whole
}

pub fn ModelCrew.lay(edit self, part: Part, course: Int, author: Signer) {
  @stones.push(Stone { part, course, author, line: @line_count() + 1 })
}

pub fn ModelCrew.strip(edit self, course: Int, reason: Str, author: Signer) {
  line = @line_count() + 1
  @orders.push(Order { course, reason, author, line })
  for part in Part.all { @take_down(part, course, line) }
}

pub fn ModelCrew.correct(edit self, part: Part, course: Int, reason: Str, author: Signer) {
  line = @line_count() + 1
  @corrections.push(Correction { part, course, reason, author, line })
  @take_down(part, course, line)
}

fn ModelCrew.take_down(edit self, part: Part, kept: Int, line: Int) {
  for stone in @stones.filter(stone => stone.part == part and stone.course > kept) {
    @fallen.push((stone, line))
    if edit @flags.get(stone.line) is some(flag) { flag.is_open = false }
  }

  @stones.retain(stone => stone.part != part or stone.course <= kept)
}

// Each line in words, with the newest first.
pub fn ModelCrew.history(self, site: Model) -> List<Text> {
  var lines = List.filled(@line_count(), Text(""))
  for stone in @stones {
    lines[stone.line - 1] = "{site.credit(stone.author)}: {stone.part.name} {stone.course}"
  }

  for (stone, line) in @fallen {
    how = if @orders.any(order => order.line == line) { "stripped" } else { "corrected" }
    lines[stone.line - 1] =
      "{site.credit(stone.author)}: {stone.part.name} {stone.course}, {how} at {line}"
  }

  for order in @orders {
    lines[order.line - 1] = "{site.credit(order.author)}: down to {order.course}, {order.reason}"
  }

  for Correction { part, course, reason, author, line } in @corrections {
    lines[line - 1] = "{site.credit(author)}: {part.name} to {course}, {reason}"
  }

  for line, flag in @flags {
    lines[line - 1].add(", flagged by {site.credit(flag.author)}")
    if flag.answerer is some(answerer) {
      lines[line - 1].add(", stands by {site.credit(answerer)}")
    }
  }

  lines.reversed()
}

pub data Model {
  crews: List<ModelCrew> = [],
  names: List<Text> = ["ann", "bo", "cy", "Instructor"],  // by person
  places: Map<Person, Int> = Map(),  // The position of each person's crew in `crews`.
}

pub fn Model.name_of(self, person: Person) -> Text { @names[Int(person)] }
pub fn Model.is_on_course(self, person: Person) -> Bool { person == :ida or @places.has(person) }

pub fn Model.signer(self, person: Person) -> Signer { Signer { person, name: @name_of(person) } }

// Whatever names have been swapped since, this ends with the one that the signer answers to today.
pub fn Model.credit(self, signer: Signer) -> Text {
  today = @name_of(signer.person)
  if today == signer.name { today } else { "{signer.name} (now {today})" }
}

pub fn Model.members(self, crew: Int) -> List<Text> {
  Person.all
    .filter(person => @places.get(person) == crew)
    .map(person => @name_of(person))
    .sorted_by(name => name.lower_ascii())
}

pub fn Model.is_name_taken(self, name: Str, own_id: Str) -> Bool {
  @crews.any(
    crew => crew.id != own_id and not crew.is_filed and crew.name.equals_no_case_ascii(name)
  )
}

// Each row in words, from the top.
pub fn Model.board(self) -> List<Text> {
  var rows = List<Text>()
  for score in reverse 0..=30 {
    var tied = List<Int>()
    for position, crew in @crews {
      if not crew.is_filed and crew.score() == score { tied.push(position) }
    }

    place: Text = "{if tied.size > 1 { "=" } else { "" }}{rows.size + 1}"
    for position in tied.sorted_by(position => @crews[position].name.lower_ascii()) {
      crew = @crews[position]
      stamp = crew.orders.last()
        .map(order => Text("{order.reason} to {order.course} by {@credit(order.author)}"))
      flagged = crew.flagged().map(stone => Text("{stone.part.name} {stone.course}"))
      rows.push(
        board_row(
          place,
          crew.name,
          crew.heights(),
          score,
          crew.planned,
          @members(position),
          stamp,
          flagged,
        )
      )
    }
  }

  rows
}

pub fn board_row(
  place: Str,
  name: Str,
  heights: [Int],
  score: Int,
  planned: Int,
  members: [Text],
  stamp: Text?,
  flagged: [Text],
) -> Text {
  "{place} {name} ({members.join(", ")}): {heights.map(it => Text("{it}")).join("/")}, {score} of {planned}, {stamp else "no stamp"}, [{flagged.join(", ")}]"
}
