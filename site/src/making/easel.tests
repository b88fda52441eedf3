import ../levels { Level }
import ../rules/ledges { ledge_named, ledges_named }
import ./code { code_of, design_in }
import ./faults { faults }
import ./helpers { lasso }

fn on_the_nursery() -> Easel { Easel(Level.nursery.design()) }

fn forecast_for(easel: Easel) -> Frozen<Forecast> {
  (cave, rest_every) = easel.question() else panic("the cave has a fault")
  Frozen.of(Forecast(cave, rest_every))
}

fn tap_all(edit easel: Easel, tool: Tool, names: Str) {
  easel.take_up(tool)
  for name in names.bytes { easel.tap(ledge_named(name)) }
}

test "a season that's worked out for an earlier drawing is never shown or saved" {
  var easel = on_the_nursery()
  early = forecast_for(easel)
  if each(true, false) { easel.learn(early) }
  if each(true, false) { easel.set_rests(1) } else { tap_all(edit easel, :links, "AJ") }
  easel.learn(early)
  expect easel.prospect() == :working and easel.finished() is none and not easel.can_place_arms()
  easel.learn(forecast_for(easel))
  easel.learn(early)
  expect easel.prospect() == :warm(if easel.design.rest_every == 1 { 6 } else { 11 })
}

test "moving, renaming and placing arms need no new forecast" {
  var easel = on_the_nursery()
  easel.learn(forecast_for(easel))
  easel.drag(0, Spot(605, 10), none)
  easel.rename("")
  expect easel.prospect() == :warm(10) and easel.finished() is none
  tap_all(edit easel, :arms, "IJDG")
  expect easel.prospect() == :incomplete
  easel.place_arms()
  expect easel.design.opening.letters() == "A B C D E F G I" and easel.prospect() == :warm(10)
}

test "a link is made or broken by two taps or a drag, and never joins a ledge to itself" {
  var easel = on_the_nursery()
  tap_all(edit easel, :links, "BBAPJ")
  expect easel.design.cave == lasso().cave
  easel.drag(0, Spot(605, 100), 0)
  easel.drag(9, Spot(605, 100), 0)
  expect easel.design == Level.nursery.design()
}

test "there's no ninth arm, and no two arms on a ledge" {
  var easel = on_the_nursery()
  tap_all(edit easel, :arms, "D")
  expect easel.refusal == :no_arm_left
  easel.drag(0, Spot(800, 155), 1)
  easel.drag(3, Spot(320, 505), 6)
  expect easel.design == Level.nursery.design() and easel.refusal is none
  easel.drag(2, Spot(840, 515), 3)
  expect easel.design.opening == ledges_named("ABDEFHIJ")
}

test "a tap on the rock adds a ledge, or moves the chosen one" {
  var easel = on_the_nursery()
  easel.tap_rock(Spot(100, 650))
  expect easel.design.spots[10] == Spot(100, 650)
  easel.tap(10)
  easel.nudge(10, -10)
  expect easel.design.spots[10] == Spot(110, 640)
  easel.tap_rock(Spot(120, 600))
  expect easel.design.spots[10] == Spot(120, 600) and easel.design.cave.ledges.size() == 11
  tap_all(edit easel, :eraser, "K")
  easel.tap_rock(Spot(100, 650))
  expect easel.design == Level.nursery.design()
}

test "the page finds room for sixteen ledges in any of the six, and adds no seventeenth" {
  var easel = Easel(each(Level.all).design())
  while easel.refusal is none { easel.add_ledge() }
  expect easel.refusal == :no_letter_left and easel.design.cave.ledges.size() == 16
  expect faults(easel.design).all(fault => fault is :cut_off(_) | :out_of_reach(_))
}

type Stroke = tool(Tool) | tap(Ledge) | rock(Spot) | drag(Ledge, Spot, Ledge?) | add

test "whatever is drawn, the arms stay on ledges and the design reads back" (
  strokes: List<Stroke>,
) {
  var easel = on_the_nursery()
  for stroke in strokes {
    match stroke {
      :tool(tool) => easel.take_up(tool)
      :tap(ledge) => easel.tap(ledge)
      :rock(spot) => easel.tap_rock(spot)
      :drag(from, spot, onto) => easel.drag(from, spot, onto)
      :add => easel.add_ledge()
    }

    drawn = easel.design
    expect drawn.opening.size() <= 8 and drawn.opening.without(drawn.cave.ledges).size() == 0
    expect (design_in(code_of(drawn)) == drawn) == faults(drawn).is_empty()
  }
}
