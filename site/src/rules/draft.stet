// A reply that a person is putting together, one slide at a time.
import ./game { Game, is_legal }
import ./ledges { Ledge, Ledges, max_ledges, no_ledges }
import ./reply { Reply, after, is_answer, is_shuffle, keep_still, redirected }

// What the latest tap has left open. An arm is named by the ledge that it began the night on.
pub type Gesture =
  | idle
  | holding(arm: Ledge)
  | too_far(arm: Ledge)
  | taken(to: Ledge)
  | asking_who(to: Ledge)
  | nobody_near(to: Ledge)

pub type Draft { pub readonly game: Game, pub readonly reply: Reply, pub readonly gesture: Gesture }
  // Even half finished, a reply has no arm two links from where it began, and no shared ledge.
  claim is_shuffle(@game.cave, @game.formation, @reply)
  claim if @gesture is :holding(arm) | :too_far(arm) { @game.formation.has(arm) }

pub fn Draft.new(game: Game) -> Draft {
  claim result.game == game and result.reply == keep_still

  Draft { game, reply: keep_still, gesture: :idle }
}

// Begins from a whole reply, such as one that the page suggests.
pub fn Draft.from_reply(game: Game, reply: Reply) -> Draft {
  proved require is_shuffle(game.cave, game.formation, reply)
  claim result.game == game and result.reply == reply

  Draft { game, reply, gesture: :idle }
}

pub fn Draft.is_ready(self) -> Bool {
  claim result == is_legal(@game, :reply(@reply))

  @game.phase is :raided(raid) and is_answer(@game.cave, @game.formation, raid, @reply)
}

// Whether a ledge is free, and within one link of where an arm began the night.
pub spec fn Draft.has_room(self, arm: Ledge, to: Ledge) -> Bool {
  @game.cave.is_in_reach(arm, to)
    and not any other in 0..max_ledges { @game.formation.has(other) and @reply[other] == to }
}

// Either order works: an arm and then a ledge, or a ledge and then an arm. A ledge that only one
// arm could go to needs no second tap.
pub fn Draft.tap(edit self, ledge: Ledge) {
  claim @game == old @game

  // The arm that's in hand goes to the ledge, so long as rule 1 allows it.
  claim if (old self).held_arm() is some(arm) {
    @reply
      == if (old self).has_room(arm, ledge) {
        redirected(old @reply, arm, ledge)
      } else {
        old @reply
      }
  }

  if @arm_on(ledge) is some(arm) {
    if @gesture is :asking_who(to) and @slide(arm, to) { return }
    @gesture = if @held_arm() == arm { :idle } else { :holding(arm) }
  } else if @held_arm() is some(arm) {
    if not @slide(arm, ledge) { @gesture = :too_far(arm) }
  } else {
    match @free_arms_near(ledge).list() {
      [] => @gesture = :nobody_near(ledge)
      [arm] => _ = @slide(arm, ledge)
      else => @gesture = :asking_who(ledge)
    }
  }
}

// Drags the arm that's now on `from`.
pub fn Draft.drag(edit self, from: Ledge, to: Ledge) {
  claim @game == old @game
  claim every arm in 0..max_ledges {
    if @game.formation.has(arm) and (old @reply)[arm] == from {
      @reply
        == if (old self).has_room(arm, to) { redirected(old @reply, arm, to) } else { old @reply }
    }
  }

  arm = @arm_on(from) else return
  if from == to or @slide(arm, to) { return }
  @gesture = if @game.cave.is_in_reach(arm, to) { :taken(to) } else { :too_far(arm) }
}

// Returns false, and does nothing, if the ledge is taken or out of the arm's reach.
fn Draft.slide(edit self, arm: Ledge, to: Ledge) -> Bool {
  if after(@game.formation, @reply).has(to) or not @game.cave.is_in_reach(arm, to) { return false }
  @reply = redirected(@reply, arm, to)
  @gesture = :idle
  true
}

pub fn Draft.held_arm(self) -> Ledge? {
  match @gesture {
    :holding(arm) | :too_far(arm) => arm
    else => none
  }
}

// The ledges that the next tap should be on.
pub fn Draft.invited(self) -> Ledges {
  if @held_arm() is some(arm) {
    return @game.cave.reach(arm).without(after(@game.formation, @reply))
  }

  if @gesture is :asking_who(to) { @free_arms_near(to) } else { no_ledges }
}

// The arms that haven't moved yet, and could go to a ledge.
pub fn Draft.free_arms_near(self, to: Ledge) -> Ledges {
  @game.formation.filter(arm => @reply[arm] == arm and @game.cave.is_in_reach(arm, to))
}

fn Draft.arm_on(self, ledge: Ledge) -> Ledge? {
  @game.formation.list().first_where(arm => @reply[arm] == ledge)
}
