// A reply that a person is putting together, one slide at a time.
import ./game { Game }
import ./ledges { Ledge, Ledges, no_ledges }
import ./reply { Reply, after, is_answer, is_shuffle, keep_still, redirected }

// What the latest tap has left open. An arm is named by the ledge that it began the night on.
pub type Gesture =
  | idle
  | holding(arm: Ledge)
  | too_far(arm: Ledge)
  | taken(to: Ledge)
  | asking_who(to: Ledge)
  | nobody_near(to: Ledge)

pub type Draft { pub readonly reply: Reply, pub readonly gesture: Gesture }

pub fn Draft.new(reply: Reply = keep_still) -> Draft { Draft { reply, gesture: :idle } }

pub fn Draft.is_ready(self, game: Game) -> Bool {
  game.phase is :raided(raid) and is_answer(game.cave, game.formation, raid, @reply)
}

// Either order works: an arm and then a ledge, or a ledge and then an arm. A ledge that only one
// arm could go to needs no second tap.
pub fn Draft.tap(edit self, game: Game, ledge: Ledge) {
  // Even half finished, a reply has no arm two links from where it began, and no shared ledge.
  claim if is_shuffle(game.cave, game.formation, old @reply) {
    is_shuffle(game.cave, game.formation, @reply)
  }

  if @arm_on(game, ledge) is some(arm) {
    if @gesture is :asking_who(to) and @slide(game, arm, to) { return }
    @gesture = if @held_arm() == arm { :idle } else { :holding(arm) }
  } else if @held_arm() is some(arm) {
    if not @slide(game, arm, ledge) { @gesture = :too_far(arm) }
  } else {
    match @free_arms_near(game, ledge).list() {
      [] => @gesture = :nobody_near(ledge)
      [arm] => _ = @slide(game, arm, ledge)
      else => @gesture = :asking_who(ledge)
    }
  }
}

// Drags the arm that's now on `from`.
pub fn Draft.drag(edit self, game: Game, from: Ledge, to: Ledge) {
  claim if is_shuffle(game.cave, game.formation, old @reply) {
    is_shuffle(game.cave, game.formation, @reply)
  }

  arm = @arm_on(game, from) else return
  if from == to or @slide(game, arm, to) { return }
  @gesture = if game.cave.is_in_reach(arm, to) { :taken(to) } else { :too_far(arm) }
}

// Returns false, and does nothing, if the ledge is taken or out of the arm's reach.
fn Draft.slide(edit self, game: Game, arm: Ledge, to: Ledge) -> Bool {
  claim if is_shuffle(game.cave, game.formation, old @reply) {
    is_shuffle(game.cave, game.formation, @reply)
  }

  if after(game.formation, @reply).has(to) or not game.cave.is_in_reach(arm, to) { return false }
  self = Draft(reply: redirected(@reply, arm, to))
  true
}

pub fn Draft.held_arm(self) -> Ledge? {
  match @gesture {
    :holding(arm) | :too_far(arm) => arm
    else => none
  }
}

// The ledges that the next tap should be on.
pub fn Draft.invited(self, game: Game) -> Ledges {
  if @held_arm() is some(arm) {
    return game.cave.reach(arm).without(after(game.formation, @reply))
  }

  if @gesture is :asking_who(to) { @free_arms_near(game, to) } else { no_ledges }
}

// The arms that haven't moved yet, and could go to a ledge.
pub fn Draft.free_arms_near(self, game: Game, to: Ledge) -> Ledges {
  game.formation.filter(arm => @reply[arm] == arm and game.cave.is_in_reach(arm, to))
}

fn Draft.arm_on(self, game: Game, ledge: Ledge) -> Ledge? {
  game.formation.list().first_where(arm => @reply[arm] == ledge)
}
