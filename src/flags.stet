// Flagging a course as a mistake, and answering that it stands. walls.stet has the correction.
import server/backend { Staff, Tx, User }
import ../share/author { Author }
import ./state { State }

// What became of a flag.
pub type FlagReceipt = flagged | already_flagged(by: Author)

// It names the line and not the course, so a late one can't land on a course that's been laid
// again.
export mutation raise(
  user: User,
  edit db: State,
  edit tx: Tx,
  crew_id: Text,
  line: Int,
) -> FlagReceipt {
  claim if tx.user_id == user.id { succeeds == (old db).takes_flag(user.id, crew_id, line) }
  claim if succeeds {
    match (old db).saved_flag(crew_id, line) {
      none => result == :flagged and db.has_open_flag(crew_id, line)
      some(earlier) => identical(db, old db)
        and result == :already_flagged(db.saved_signature(earlier.raised).author)
    }
  }

  earlier = db.raise_flag(tx, crew_id, line) else return :flagged
  :already_flagged(db.signature(db.viewer(user), earlier.raised).author)
}

export mutation let_stand(staff: Staff, edit db: State, edit tx: Tx, crew_id: Text, line: Int) {
  claim succeeds
    == ((old db).saved_crew(crew_id)?.is_filed == false and (old db).has_open_flag(crew_id, line))
  claim if succeeds { db.saved_flag(crew_id, line)?.answer is not none }

  db.let_stand(staff, tx, crew_id, line)
}
