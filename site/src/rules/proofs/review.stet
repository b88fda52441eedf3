part of review

// Each move from the fork on is perfect, so she's sure of the same nights all the way.
spec fn is_perfect_from(record: History, fork: Size) -> Bool {
  (every step in fork..record.moves.size { is_perfect(record.positions[step], record.moves[step]) })
    and every step in fork..record.positions.size {
      every last in 1..=record.now().season.nights {
        can_last(record.positions[step], last) == can_last(record.positions[fork], last)
      }
    }
}

// Only her move can make a game breakable, and only the crab's can make it safe.
proof fn only_mistakes_turn_a_game(record: History) {
  claim every step in 1..record.positions.size {
    (before, later) = (record.positions[step - 1], record.positions[step])
    not before.is_over()
      and if record.moves[step - 1] is :raid(_) {
        if can_hatch(before) { can_hatch(later) }
      } else {
        if can_hatch(later) { can_hatch(before) } else { not later.is_over() }
      }
  } by {
    no_move_gains_ground(
      record.positions[step - 1],
      record.moves[step - 1],
      record.positions[step],
      record.now().season.nights,
    )
  }
}
