// Lists the formations that the mother can get to in one reply, with a way to each.
import ./cave { Cave }
import ./game { Game }
import ./ledges { Ledge, Ledges, max_ledges, no_ledges, same_ledges_are_equal }
import ./reply { Reply, is_shuffle, keep_still, landing, only_waiting_arms_matter, redirected }

part proofs/shuffles

pub data Shuffle { reply: Reply, landing: Ledges, slides: Int }

// None of them moves an arm two links or puts two on a ledge, and each ends where it says.
pub spec fn are_legal(cave: Cave, arms: Ledges, found: [Shuffle]) -> Bool {
  every shuffle in found {
    is_shuffle(cave, arms, shuffle.reply)
      and shuffle.landing == landing(arms, no_ledges, shuffle.reply)
      and shuffle.slides <= arms.size()
  }
}

// Wherever a reply can take the arms, one of them goes there too.
pub spec fn miss_nothing(cave: Cave, arms: Ledges, found: [Shuffle]) -> Bool {
  every reply: Reply {
    if is_shuffle(cave, arms, reply) {
      any shuffle in found { shuffle.landing == landing(arms, no_ledges, reply) }
    }
  }
}

// The way to each formation in reach that moves the fewest arms, with the calmest of them first.
pub fn shuffles(game: Game) -> List<Shuffle> {
  claim are_legal(game.cave, game.formation, result)
  claim miss_nothing(game.cave, game.formation, result)

  var found: List<Shuffle> = [Shuffle { reply: keep_still, landing: no_ledges, slides: 0 }]
  var placed = no_ledges
  for arm in 0..max_ledges {
    invariant every ledge in 0..max_ledges {
      placed.has(ledge) == (ledge < arm and game.formation.has(ledge))
    }

    invariant are_legal(game.cave, placed, found) and miss_nothing(game.cave, placed, found)

    if not game.formation.has(arm) { continue }
    found = with_arm(game.cave, proof_only(placed), found, arm)
    placed = placed.plus(arm)
  }

  proof same_ledges_are_equal(placed, game.formation)
  found.sorted_by(shuffle => shuffle.slides)
}

// Given the shuffles of the arms that are `placed`, finds those with one more arm.
fn with_arm(cave: Cave, placed: ProofOnly<Ledges>, found: [Shuffle], arm: Ledge) -> List<Shuffle> {
  proved require not placed.has(arm)
    and are_legal(cave, placed, found)
    and miss_nothing(cave, placed, found)
  claim are_legal(cave, placed.plus(arm), result)
  claim miss_nothing(cave, placed.plus(arm), result)

  var calmest = Map<Int, Shuffle>()
  for to in 0..max_ledges {
    invariant is_filed(cave, placed.plus(arm), calmest)
    invariant every tried in 0..to {
      if cave.is_in_reach(arm, tried) { has_each(calmest, found, tried) }
    }

    if not cave.is_in_reach(arm, to) { continue }
    for done, shuffle in found {
      invariant is_filed(cave, placed.plus(arm), calmest)
      invariant every tried in 0..to {
        if cave.is_in_reach(arm, tried) { has_each(calmest, found, tried) }
      }

      invariant has_each(calmest, found[..done], to)

      if shuffle.landing.has(to) { continue }
      held = shuffle.landing.plus(to)
      slides = if to == arm { shuffle.slides } else { shuffle.slides + 1 }
      if calmest.get(held.index()) is some(known) and known.slides <= slides { continue }
      proof add_arm(cave, placed, shuffle.reply, arm, to)
      calmest[held.index()] = Shuffle {
        reply: redirected(shuffle.reply, arm, to),
        landing: held,
        slides,
      }
    }
  }

  prove every reply: Reply {
    if is_shuffle(cave, placed.plus(arm), reply) {
      calmest.has(landing(placed.plus(arm), no_ledges, reply).index())
    }
  } by {
    place_last(cave, placed, reply, arm)
  }

  calmest.values()
}
