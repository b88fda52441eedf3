// All that the editor knows about the cave that's being drawn.
import ../rules/cave { Cave }
import ../rules/forecast { Forecast, Stint, can_brood }
import ../rules/ledges { Ledge }
import ../rules/season { Night, arm_count }
import ./design { Design, Spot, drawing_height, drawing_width, mother_middle }
import ./faults {
  can_be_saved, cave_faults, is_good_cave, is_good_opening, is_on_the_board, is_on_the_way,
  is_over_the_mother, season_faults,
}
import ./playable { Playable }

// A ledge that the page places is this far from the others, if there's room.
const elbow_room = 150

// What a tap or a drag on the board does.
pub table Tool | label: Str {
  ledges       | "Ledges"
  links        | "Links"
  arms         | "Arms"
  eraser       | "Remove"
}

pub type Refusal = no_letter_left | no_arm_left

pub type Prospect = incomplete | working | warm(nights: Night)

pub type Easel {
  pub readonly design: Design,
  pub readonly tool: Tool = :ledges,
  // The ledge that's about to be moved or linked.
  pub readonly chosen: Ledge? = none,
  // Why the latest tap did nothing.
  pub readonly refusal: Refusal? = none,
  // It may be for an earlier drawing, so it's only read through `forecast`.
  latest_forecast: Frozen<Forecast>? = none,
}
  claim if @chosen is some(ledge) { @design.cave.ledges.has(ledge) }

pub fn Easel.new(design: Design) -> Easel { Easel { design } }

// The links and rests that need a forecast, unless the cave has a fault of its own.
pub fn Easel.question(self) -> (Cave, Stint)? {
  if cave_faults(@design.cave).is_empty() { (@design.cave, @design.rest_every) } else { none }
}

pub fn Easel.learn(edit self, forecast: Frozen<Forecast>) {
  if @design.is_foretold_by(forecast) { @latest_forecast = forecast }
}

fn Easel.forecast(self) -> Frozen<Forecast>? {
  if @latest_forecast is some(latest) and @design.is_foretold_by(latest) { latest } else { none }
}

pub fn Easel.prospect(self) -> Prospect {
  // A season that's shown is the true one for the drawing as it stands.
  claim if result is :warm(warm) {
    warm >= 1 and every nights in 1..99 {
      can_brood(@design.cave, @design.rest_every, @design.opening, nights) == (nights <= warm)
    }
  }

  claim (result != :incomplete)
    == (is_good_cave(@design.cave) and is_good_opening(@design.cave, @design.opening))

  if not season_faults(@design).is_empty() { return :incomplete }
  if @forecast() is some(forecast) {
    :warm(forecast.warm_nights(@design.opening))
  } else {
    :working
  }
}

// The cave to save, once it has no fault and its season is known.
pub fn Easel.finished(self) -> Playable? {
  claim if result is some(cave) {
    cave.design == @design
  } else {
    not can_be_saved(@design) or @forecast() is none
  }

  Playable.from(@design, try @forecast())
}

pub fn Easel.can_place_arms(self) -> Bool { @forecast() is not none }

pub fn Easel.place_arms(edit self) {
  forecast = @forecast() else return
  @design.opening = forecast.best_opening(@design.opening)
  @let_go()
}

pub fn Easel.rename(edit self, name: Str) { @design.name = name }

pub fn Easel.set_rests(edit self, rest_every: Stint) { @design.rest_every = rest_every }

pub fn Easel.take_up(edit self, tool: Tool) {
  @let_go()
  @tool = tool
}

fn Easel.let_go(edit self) {
  @chosen = none
  @refusal = none
}

pub fn Easel.tap(edit self, ledge: Ledge) {
  if not @design.cave.ledges.has(ledge) { return }
  earlier = @chosen
  @let_go()
  match @tool {
    _ if earlier == ledge => {}
    :ledges => @chosen = ledge
    :links => if earlier is some(from) {
      @design.cave.toggle_link(from, ledge)
    } else {
      @chosen = ledge
    }
    :arms => if @design.opening.has(ledge) or @design.opening.size() < arm_count {
      @design.opening = @design.opening.toggled(ledge)
    } else {
      @refusal = :no_arm_left
    }
    :eraser => @design.remove_ledge(ledge)
  }
}

// A tap between the ledges moves the chosen one there, or else adds one.
pub fn Easel.tap_rock(edit self, spot: Spot) {
  earlier = @chosen
  @let_go()
  if @tool != :ledges { return }
  if earlier is some(ledge) {
    @design.spots[ledge] = spot
  } else if @design.add_ledge(spot) is none {
    @refusal = :no_letter_left
  }
}

// Drags a ledge, a link or an arm to a spot, which may be `onto` a ledge.
pub fn Easel.drag(edit self, from: Ledge, spot: Spot, onto: Ledge?) {
  (ledges, opening) = (@design.cave.ledges, @design.opening)
  @let_go()
  if not ledges.has(from) { return }
  if @tool == :ledges { @design.spots[from] = spot }
  to = onto else return
  if to == from or not ledges.has(to) { return }
  if @tool == :links { @design.cave.toggle_link(from, to) }
  if @tool == :arms and opening.has(from) and not opening.has(to) {
    @design.opening = opening.minus(from).plus(to)
  }
}

// Moves the chosen ledge, as far as the drawing goes.
pub fn Easel.nudge(edit self, right: Int, down: Int) {
  ledge = @chosen else return
  Spot { x, y } = @design.spots[ledge]
  @design.spots[ledge] =
    Spot((x + right).clamp(0, drawing_width), (y + down).clamp(0, drawing_height))
}

// Adds a ledge where there's room, and leaves it ready to be moved.
pub fn Easel.add_ledge(edit self) {
  @take_up(:ledges)
  @chosen = @design.add_ledge(free_spot(@design))
  if @chosen is none { @refusal = :no_letter_left }
}

// The nearest spot to the mother that's clear of the links and has room round it.
fn free_spot(design: Design) -> Spot {
  links = design.cave.pairs()
  grid = List.filled_by(48 * 38, i => Spot(i % 48 * 20, i / 48 * 20))
  grid
      .filter(spot => is_on_the_board(spot) and not is_over_the_mother(spot))
      .min_by(
        spot => (
          links.any(((a, b)) => is_on_the_way(spot, design.spots[a], design.spots[b])),
          -design.squared_room_at(spot, elbow_room),
          spot.squared_distance_to(mother_middle),
        )
      )
    else panic("the board has such spots")
}
