// All that the page knows about the game in progress. It's one value, so that no handler or task
// can leave its parts out of step.
import ./levels { Water }
import ./modes { Mode, Mover, has_beaten_the_page, last_choice, mover }
import ./rules/draft { Draft }
import ./rules/game { Move, is_legal }
import ./rules/history { History }
import ./rules/ledges { Ledge }
import ./rules/review { LineKind, Review }
import ./rules/safety { is_perfect }
import ./rules/strategy { best_move }
import ./rules/survey { Survey }
import ./venue { Venue }

// A move that Retry brought in from a review's line is the review's, whichever side it was for.
pub type Author = person | page | review

pub type Sitting {
  pub readonly venue: Venue,
  pub readonly mode: Mode,
  pub readonly water: Water,
  pub readonly record: History,
  // Who made each of the record's moves.
  pub readonly authors: List<Author> = [],
  pub readonly plan: Draft,
  // It's none until the solver has finished with this cave and season.
  pub readonly solved: Frozen<Survey>? = none,
  // The game waits while a review is open.
  pub readonly under_review: Review? = none,
}
  // The game is the one that was chosen, and the reply that's being made is to its latest position.
  claim @record.positions[0] == @venue.start(@water)
  claim @mode.water is none or @mode.water == @water
  claim @plan.game == @record.now()
  // Each move has an author, and the page never made one for a person's side.
  claim @authors.size == @record.moves.size
  claim every step, author in @authors {
    if author == :page { mover(@mode, @record.positions[step].phase) == :page }
  }
  // The survey is for the game's own cave and season.
  claim if @solved is some(solved) { solved.is_for(@record.now()) }
  // A review is of the game as it stands, and so the survey fits its other lines too.
  claim if @under_review is some(review) {
    @solved is some(solved) and review == Review(solved, @record)
  }
  claim if @under_review is some(review) {
    every line in review.lines { line.record.positions[0] == @record.positions[0] }
  }

pub fn Sitting.new(venue: Venue, mode: Mode, wanted: Water) -> Sitting {
  water = mode.water else wanted
  start = venue.start(water)
  Sitting { venue, mode, water, record: History(start), plan: Draft(start) }
}

pub fn Sitting.turn(self) -> Mover {
  // The game never stalls with nobody to move, and the page never plays a person's side.
  claim (result == :nobody) == (@record.now().is_over() or @under_review is not none)
  claim if result != :nobody {
    (result == :person)
      == (@mode == :both
        or @mode == if @record.now().phase is :prowling { Mode.crab } else { Mode.octopus })
  }

  if @under_review is none { mover(@mode, @record.now().phase) } else { :nobody }
}

pub fn Sitting.is_replying(self) -> Bool {
  @turn() == :person and @record.now().phase is :raided(_)
}

pub fn Sitting.is_won(self) -> Bool { has_beaten_the_page(@mode, @record.now().phase) }

// A pearl is for beating the page, in a game where the player made every move of the winning side.
pub fn Sitting.earns_pearl(self) -> Bool {
  spec is_crab = @mode == :crab and @record.now().phase is :robbed(_)
  spec is_octopus = @mode == :octopus and @record.now().phase is :hatched
  claim result
    == ((is_crab or is_octopus) and every step, move in @record.moves {
      if (move is :raid(_)) == is_crab { @authors[step] == :person }
    })

  for step, author in @authors {
    if author == :review and mover(@mode, @record.positions[step].phase) == :person { return false }
  }

  @is_won()
}

// Begins a game with another setup, and keeps the survey if it still fits.
pub fn Sitting.choose(edit self, venue: Venue, mode: Mode, wanted: Water) {
  claim (@venue, @mode, @water) == (venue, mode, mode.water else wanted)
    and @record.moves.is_empty()

  earlier = replace(edit self, Sitting(venue, mode, wanted))
  if earlier.solved is some(solved) { @learn(solved) }
}

// Takes the solver's answer, unless that's for some other cave or season.
pub fn Sitting.learn(edit self, solved: Frozen<Survey>) {
  claim if solved.is_for(@record.now()) { @solved is not none }
  claim identical(self, Sitting { ..old self, solved: @solved })

  if @solved is none and solved.is_for(@record.now()) { @solved = solved }
}

// The page moves on its own turn and no other, and its move is a perfect one.
pub fn Sitting.take_turn(edit self, roll: Size) {
  claim never panics except ["deep recursion"]
  claim if old @turn() == :page and old @solved is not none {
    @record.moves.last() is some(move)
      and @has_added(old self, move, :page)
      and is_perfect((old @record).now(), move)
  } else {
    identical(self, old self)
  }

  if @turn() == :page
      and @solved is some(solved)
      and best_move(solved, @record.now(), roll: roll) is some(move) {
    @play(move, :page)
  }
}

// On a person's turn, a tap makes the raid or the rest that's legal there. It makes no other move.
pub fn Sitting.tap(edit self, ledge: Ledge) {
  spec meant = if (old @record).now().phase is :tiring {
    Move.rest(ledge)
  } else {
    Move.raid(ledge)
  }

  claim never panics
  claim if old @turn() == :person and is_legal((old @record).now(), meant) {
    @has_added(old self, meant, :person)
  } else {
    @record == old @record and @authors == old @authors
  }

  if @turn() != :person { return }
  position = @record.now()
  match position.phase {
    :prowling => if position.cave.bare(position.formation).has(ledge) {
      @play(:raid(ledge), :person)
    }
    :raided(_) => @plan.tap(ledge)
    :tiring => if position.formation.has(ledge) { @play(:rest(ledge), :person) }
    :hatched | :robbed(_) => {}
  }
}

pub fn Sitting.drag(edit self, from: Ledge, to: Ledge) {
  claim @record == old @record

  if @is_replying() { @plan.drag(from, to) }
}

// The reply that's made is the one that was on the board.
pub fn Sitting.confirm_reply(edit self) {
  claim never panics
  claim if old @turn() == :person and (old @plan).is_ready() {
    @has_added(old self, :reply((old @plan).reply), :person)
  } else {
    identical(self, old self)
  }

  if @is_replying() and @plan.is_ready() { @play(:reply(@plan.reply), :person) }
}

// A suggestion is a perfect reply, and waits to be confirmed.
pub fn Sitting.suggest_reply(edit self) {
  claim @record == old @record
  claim if @is_replying() and @solved is not none { is_perfect(@record.now(), :reply(@plan.reply)) }

  if not @is_replying() { return }
  position = @record.now()
  if @solved is some(solved) and best_move(solved, position) is some(:reply(best)) {
    @plan = Draft.from_reply(position, best)
  }
}

pub fn Sitting.clear_reply(edit self) { @plan = Draft(@record.now()) }

// Undo only takes moves back, and stops at a person's turn.
pub fn Sitting.undo(edit self) {
  claim (old @record).continues(@record)
  claim @record == old @record or @turn() == :person
  claim @authors.is_prefix_of(old @authors)

  if last_choice(@mode, @record) is some(step) { @resume(@record.up_to(step)) }
}

pub fn Sitting.start_over(edit self) { @resume(@record.up_to(0)) }

pub fn Sitting.can_review(self) -> Bool { @solved is not none and not @record.moves.is_empty() }

pub fn Sitting.open_review(edit self) {
  if @can_review() and @solved is some(solved) { @under_review = Review(solved, @record) }
}

pub fn Sitting.close_review(edit self) { @under_review = none }

// Goes back to just before the move that led to a step of the review. Returns false, with nothing
// changed, if that takes someone's consent and it hasn't been given.
pub fn Sitting.retry(edit self, kind: LineKind, step: Int, has_consent: Bool = false) -> Bool {
  // An unfinished season loses no move that a person made, without their say.
  claim if not has_consent and not (old @record).now().is_over() {
    every i, author in old @authors {
      if author == :person { (old @record).moves[..i + 1].is_prefix_of(@record.moves) }
    }
  }

  claim result or identical(self, old self)

  // The moves that both games begin with keep their authors, and all the rest are the review's.
  claim every i, author in @authors {
    author == if i < @record.moves_shared_with(old @record) { (old @authors)[i] } else { :review }
  }

  review = @under_review else return true
  line = review.line(kind).record.up_to(step - 1)
  is_a_loss =
    not @record.now().is_over() and @authors[line.moves_shared_with(@record)..].has(:person)
  if is_a_loss and not has_consent { return false }
  @resume(line)
  true
}

// Replaces the game, and plays on from the end of this one.
fn Sitting.resume(edit self, take line: History) {
  proved require line.positions[0] == @record.positions[0]

  kept = line.moves_shared_with(@record)
  @authors.truncate(kept)
  @authors.grow_by(line.moves.size - kept, :review)
  @plan = Draft(line.now())
  @record = line
  @under_review = none
}

fn Sitting.play(edit self, move: Move, author: Author) {
  proved require is_legal(@record.now(), move) and @under_review is none
  proved require if author == :page { @turn() == :page }

  @record.add(move)
  @authors.push(author)
  @plan = Draft(@record.now())
}

// Whether the game is an earlier one with just this move added.
pub spec fn Sitting.has_added(self, earlier: Sitting, move: Move, author: Author) -> Bool {
  @record.continues(earlier.record)
    and @record.moves == earlier.record.moves + [move]
    and @authors == earlier.authors + [author]
}
