// A reply that a person is putting together, an arm or a row of arms at a time.
import ./game { Game, is_legal }
import ./ledges { Ledge, Ledges, max_ledges, no_ledges }
import ./reply { Reply, after, is_answer, is_shuffle, keep_still, redirected }
import ./rows {
  a_single_slide_is_best, best_row, can_move_up, is_best_row, is_moved_up, is_row, is_traded,
  moved_up, only_the_ends_change,
}

// What the latest tap has left open. An arm is named by the ledge that it began the night on.
pub type Gesture =
  | idle
  | holding(arm: Ledge)
  | too_far(arm: Ledge)
  | no_row(arm: Ledge, to: Ledge)
  | held_up(arm: Ledge, blocker: Ledge)
  | taken(to: Ledge)
  | asking_who(to: Ledge)
  | nobody_near(to: Ledge)

pub type Draft { pub readonly game: Game, pub readonly reply: Reply, pub readonly gesture: Gesture }
  // Even half finished, a reply has no arm two links from where it began, and no shared ledge.
  claim is_shuffle(@game.cave, @game.formation, @reply)
  claim if @gesture is :holding(arm) | :too_far(arm) | :no_row(arm, _) | :held_up(arm, _) {
    @game.formation.has(arm)
  }

pub fn Draft.new(game: Game) -> Draft {
  claim result.game == game and result.reply == keep_still

  Draft { game, reply: keep_still, gesture: :idle }
}

// Begins from a whole reply, such as one that the page suggests.
pub fn Draft.from_reply(game: Game, reply: Reply) -> Draft {
  proved require is_shuffle(game.cave, game.formation, reply)
  claim result.game == game and result.reply == reply

  Draft { game, reply, gesture: :idle }
}

pub fn Draft.is_ready(self) -> Bool {
  claim result == is_legal(@game, :reply(@reply))

  @game.phase is :raided(raid) and is_answer(@game.cave, @game.formation, raid, @reply)
}

// Whether a ledge is free, and within one link of where an arm began the night.
pub spec fn Draft.has_room(self, arm: Ledge, to: Ledge) -> Bool {
  @game.cave.is_in_reach(arm, to)
    and not any other in 0..max_ledges { @game.formation.has(other) and @reply[other] == to }
}

// Whether `sent` is what the reply becomes when an arm is sent to a ledge. The best row moves up,
// if there's one to a bare ledge that isn't next to the arm. Otherwise the arm goes alone, if it
// may.
pub spec fn Draft.sends(self, arm: Ledge, to: Ledge, sent: Reply) -> Bool {
  (cave, arms, from) = (@game.cave, @game.formation, @reply[arm])
  is_far_and_bare = not cave.is_linked(from, to) and not @covered().has(to)
  if is_far_and_bare and any row: List<Ledge> { is_row(cave, arms, @reply, row, from, to) } {
    any row: List<Ledge> {
      is_best_row(cave, arms, @reply, row, from, to) and is_moved_up(arms, @reply, row, sent)
    }
  } else {
    sent == if @has_room(arm, to) { redirected(@reply, arm, to) } else { @reply }
  }
}

// Whether an arm that was sent to a ledge has traded its own for that one if it was marked, and
// otherwise has moved nothing.
pub spec fn Draft.heeds(self, earlier: Draft, arm: Ledge, marked: Ledges, to: Ledge) -> Bool {
  if marked.has(to) {
    is_traded(earlier.covered(), earlier.reply[arm], to, @covered())
  } else {
    @reply == earlier.reply
  }
}

// Either order works: an arm and then a ledge, or a ledge and then an arm. A ledge that only one
// arm could go to needs no second tap.
pub fn Draft.tap(edit self, ledge: Ledge) {
  claim @game == old @game

  claim if (old self).held_arm() is some(arm) { (old self).sends(arm, ledge, @reply) }

  // The arm in hand goes to each ledge that's marked for it, and a tap on any other moves nothing.
  claim if (old self).held_arm() is some(arm) { @heeds(old self, arm, (old self).invited(), ledge) }

  if @arm_on(ledge) is some(arm) {
    if @gesture is :asking_who(to) and @slide(arm, to) { return }
    @gesture = if @held_arm() == arm { :idle } else { :holding(arm) }
  } else if @held_arm() is some(arm) {
    @send(arm, ledge)
  } else {
    match @free_arms_near(ledge).list() {
      [] => @gesture = :nobody_near(ledge)
      [arm] => _ = @slide(arm, ledge)
      else => @gesture = :asking_who(ledge)
    }
  }
}

// Drags the arm that's now on `from`.
pub fn Draft.drag(edit self, from: Ledge, to: Ledge) {
  claim @game == old @game
  claim every arm in 0..max_ledges {
    if @game.formation.has(arm) and (old @reply)[arm] == from { (old self).sends(arm, to, @reply) }
  }

  claim every arm in 0..max_ledges {
    if @game.formation.has(arm) and (old @reply)[arm] == from {
      @heeds(old self, arm, (old self).drops(from), to)
    }
  }

  arm = @arm_on(from) else return
  if from == to { return }
  if not @covered().has(to) { return @send(arm, to) }
  @gesture = if @game.cave.is_in_reach(arm, to) { :taken(to) } else { :too_far(arm) }
}

// Sends an arm to a bare ledge, by a row or else alone.
fn Draft.send(edit self, arm: Ledge, to: Ledge) {
  proved require @game.formation.has(arm) and not @covered().has(to)
  claim @game == old @game and (old self).sends(arm, to, @reply)
  claim @heeds(old self, arm, (old self).destinations(arm), to)

  if @row_to(arm, to) is some(row) {
    moved = moved_up(@game.formation, @reply, row)
    proof only_the_ends_change(@game.cave, @game.formation, @reply, row, @reply[arm], to, moved)
    @reply = moved
    @gesture = :idle
  } else if not @slide(arm, to) {
    @gesture = @refusal(arm, to)
  }
}

// Says why an arm can't be sent to a bare ledge. If a row leads there, it has an arm that has used
// up its one link. That's found in the row that would be best if the night had begun like this.
fn Draft.refusal(self, arm: Ledge, to: Ledge) -> Gesture {
  proved require @game.formation.has(arm) and not @covered().has(to)
  proved require not @game.cave.is_in_reach(arm, to)
  proved require @game.cave.is_linked(@reply[arm], to) or every row: List<Ledge> {
    not is_row(@game.cave, @game.formation, @reply, row, @reply[arm], to)
  }

  claim result is :too_far(held) | :no_row(held, _) | :held_up(held, _) and held == arm
  claim never panics

  row = best_row(@game.cave, @covered(), keep_still, @reply[arm], to) else return :no_row(arm, to)
  proof a_single_slide_is_best(@game.cave, @covered(), keep_still, row, @reply[arm], to)
  for i in 1..row.size {
    invariant every done in 1..i {
      can_move_up(@game.cave, @game.formation, @reply, row[done - 1], row[done])
    }

    prove can_move_up(@game.cave, @covered(), keep_still, row[i - 1], row[i])
    prove @covered().has(row[i - 1])
    if @arm_on(row[i - 1]) is some(other) and not @game.cave.is_in_reach(other, row[i]) {
      return if other == arm { :too_far(arm) } else { :held_up(arm, other) }
    }
  }

  // With no arm to hold it up, the row would have been slid, or else the arm alone.
  prove is_row(@game.cave, @game.formation, @reply, row, @reply[arm], to)
  prove keep_still[@reply[arm]] == @reply[arm] and @covered().has(@reply[arm])
  prove not can_move_up(@game.cave, @game.formation, @reply, @reply[arm], to)
  prove row.size > 2
  prove not @game.cave.is_linked(@reply[arm], to)
  panic("that row would have done")
}

// A ledge that's next to the arm is a single slide, or none at all.
fn Draft.row_to(self, arm: Ledge, to: Ledge) -> List<Ledge>? {
  if @game.cave.is_linked(@reply[arm], to) { return none }
  best_row(@game.cave, @game.formation, @reply, @reply[arm], to)
}

// Returns false, and does nothing, if the ledge is taken or out of the arm's reach.
fn Draft.slide(edit self, arm: Ledge, to: Ledge) -> Bool {
  if @covered().has(to) or not @game.cave.is_in_reach(arm, to) { return false }
  @reply = redirected(@reply, arm, to)
  @gesture = :idle
  true
}

pub fn Draft.held_arm(self) -> Ledge? {
  match @gesture {
    :holding(arm) | :too_far(arm) | :no_row(arm, _) | :held_up(arm, _) => arm
    else => none
  }
}

// The ledges that the next tap should be on.
pub fn Draft.invited(self) -> Ledges {
  if @held_arm() is some(arm) { return @destinations(arm) }
  if @gesture is :asking_who(to) { @free_arms_near(to) } else { no_ledges }
}

// Where the arm that's now on a ledge can be dragged to.
pub fn Draft.drops(self, from: Ledge) -> Ledges {
  if @arm_on(from) is some(arm) { @destinations(arm) } else { no_ledges }
}

// The ledges that an arm can be sent to, near or far.
fn Draft.destinations(self, arm: Ledge) -> Ledges {
  @game.cave.bare(@covered())
    .filter(to => @game.cave.is_in_reach(arm, to) or @row_to(arm, to) is not none)
}

// The ledges that hold an arm, as the reply stands.
pub fn Draft.covered(self) -> Ledges { after(@game.formation, @reply) }

// The arms that haven't moved yet, and could go to a ledge.
pub fn Draft.free_arms_near(self, to: Ledge) -> Ledges {
  @game.formation.filter(arm => @reply[arm] == arm and @game.cave.is_in_reach(arm, to))
}

fn Draft.arm_on(self, ledge: Ledge) -> Ledge? {
  claim match result {
    some(arm) => @game.formation.has(arm) and @reply[arm] == ledge
    none => not @covered().has(ledge)
  }

  @game.formation.list().first_where(arm => @reply[arm] == ledge)
}
