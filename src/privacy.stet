// Proves that someone outside the course learns nothing from the calls that they're allowed to
// make. Nothing calls this code. The exports that take `Staff` refuse them before any of our code
// runs.
import server/backend { Tx, User }
import ../share/reports { Report, WholeReport }
import ./account
import ./board
import ./flags
import ./history
import ./sheets
import ./state { State }
import ./walls

type Outcome<T, E> = replied(T) | refused(E)

fn outcome<T, E>(call: fn() -> T fails E) -> Outcome<T, E> {
  :replied(call() catch failure { return :refused(failure) })
}

fn agree<T, E>(one: State, other: State, ask: fn(State) -> T fails E) -> ProofOnly<Bool> {
  (first, second) = (outcome(() => ask(one)), outcome(() => ask(other)))
  proof_only(identical(first, second))
}

// Every query that reads the tables and doesn't take `Staff`. Add a case for each new one.
pub type Query = my_name | standings | own_crew | sheet(crew_id: Text) | entries(crew_id: Text)

// Two sites may differ in every crew, wall, line and name but the outsider's own, and each query
// still gives them the same reply or the same refusal.
pub fn outsider_reads_nothing(user: User, one: State, other: State, asked: Query) -> ProofOnly<Bool>
    fails nothing {
  proved require one.is_outsider(user) and other.is_outsider(user)
  proved require one.saved_name(user.id) == other.saved_name(user.id)
  claim result

  match asked {
    :my_name => agree(one, other, db => account.my_name(user, db))
    :standings => agree(one, other, db => board.standings(user, db))
    :own_crew => agree(one, other, db => sheets.own_crew(user, db))
    :sheet(crew_id) => agree(one, other, db => sheets.sheet(user, db, crew_id))
    :entries(crew_id) => agree(one, other, db => history.entries(user, db, crew_id))
  }
}

// Nor can they find out whether a crew exists, or how high its wall is, by reporting a course.
pub fn outsider_guesses_nothing(
  user: User,
  edit one: State,
  edit other: State,
  edit tx: Tx,
  crew_id: Text,
  report: Report,
) -> ProofOnly<Bool> fails nothing {
  proved require tx.user_id == user.id and one.is_outsider(user) and other.is_outsider(user)
  claim result

  first = outcome(() => walls.record(user, edit one, edit tx, crew_id, report))
  second = outcome(() => walls.record(user, edit other, edit tx, crew_id, report))
  proof_only(identical(first, second))
}

// The same goes for reporting a whole course.
pub fn outsider_guesses_no_whole_course(
  user: User,
  edit one: State,
  edit other: State,
  edit tx: Tx,
  crew_id: Text,
  report: WholeReport,
) -> ProofOnly<Bool> fails nothing {
  proved require tx.user_id == user.id and one.is_outsider(user) and other.is_outsider(user)
  claim result

  first = outcome(() => walls.record_whole(edit one, edit tx, crew_id, report))
  second = outcome(() => walls.record_whole(edit other, edit tx, crew_id, report))
  proof_only(identical(first, second))
}

// Nor whether a line exists, or who has flagged it, by flagging it themselves.
pub fn outsider_flags_nothing(
  user: User,
  edit one: State,
  edit other: State,
  edit tx: Tx,
  crew_id: Text,
  line: Int,
) -> ProofOnly<Bool> fails nothing {
  proved require tx.user_id == user.id and one.is_outsider(user) and other.is_outsider(user)
  claim result

  first = outcome(() => flags.raise(user, edit one, edit tx, crew_id, line))
  second = outcome(() => flags.raise(user, edit other, edit tx, crew_id, line))
  proof_only(identical(first, second))
}
