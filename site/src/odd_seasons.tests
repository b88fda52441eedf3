// Seasons that only a made cave can have.
import test_tabs { css, wait }
import ./helpers { answer, headline, in_the_list, instruction, marked, open_made, tap, verdict }
import ./making/helpers as designs { poor_cathedral, star }

with test_tabs

test "a poor opening is blamed, and not the cave, when other openings are safe" {
  set_time_limit(120s)
  tab = open_made(poor_cathedral(), "Crab")
  tab.click("Lantern")
  expect marked(tab, css(".starred")) == "G"
  tap(tab, "G")
  wait(1s)
  tap(tab, marked(tab, css(".starred")).first_bytes(1))
  expect verdict(tab) == "Broken: The defense gave way on night 2."
  tab.click("Safe formations")
  tab.click("Night 1")
  expect tab.texts(css("dd.safe")) == ["2,062"]
  tab.click("Close")
  tab.click("Review")
  expect tab.texts(css(".summary > *")) == [
    "Breakable from the start",
    "In cold water, this opening doesn't last against the right raids.",
  ]
}

test "a season can be one night long" {
  set_time_limit(120s)
  tab = open_made(poor_cathedral(), "Watch")
  wait(3s)
  expect tab.is_visible("Warm: 1 night") and tab.is_visible("Cold: 2 nights")
  expect instruction(tab) == "She answered the only raid, and not one egg was lost."
  expect in_the_list(tab, "#cave-1 small") == ["16 ledges, 1 night"]
}

test "she can run out of arms, and the review and the safe formations still open" {
  set_time_limit(120s)
  tab = open_made(star(1), "Watch")
  expect tab.is_visible("Warm: 8 nights")
  tab.click("Cold: 9 nights")
  wait(30s)
  expect headline(tab).starts_with("The crab takes egg") and tab.count(css(".arm.resting")) == 8
  expect tab.attribute(css(".calendar"), "aria-label")
    == "Night 9 of 9. An arm rests after every night."
  expect tab.texts(css(".stint small"))[7..] == ["1 arm", "0 arms", "Hatch"]
  tab.click("Safe formations")
  expect tab.is_visible("Ways to place 0 arms on night 9")
    and tab.texts(css("dd")) == ["1", "0", "0"]
  tab.click("Night 8")
  expect tab.is_visible("Ways to place 1 arm on night 8")
    and tab.texts(css("dd")) == ["9", "1", "0"]
  tab.click("Close")
  tab.click("Review")
  expect tab.texts(css(".summary p"))
    == ["In cold water, no defense lasts against the right raids."]
  tab.click(css(".bar:last-child"))
  tab.click("Previous move")
  expect tab.texts(css("#caption"))[0].starts_with("Night 8: resting the arm on")
}

test "her last arm is told what it leaves out of reach, and that it must rest" {
  set_time_limit(120s)
  tab = open_made(star(1), "Two players")
  tab.click("Cold: 9 nights")
  for from in "BCDEFGH".chars {
    answer(tab, "I{from}I")
    tap(tab, "I")
    wait(500ms)
  }

  tap(tab, "IAI")
  expect instruction(tab)
    == "That leaves B, C, D, E, F, G and H out of reach, and her last arm must rest next."
  for _ in 0..2 { tab.click("Undo") }
  tap(tab, "A")
  wait(500ms)
  tap(tab, "AIA")
  expect instruction(tab) == "Every egg is within reach, and her last arm must rest next."
}
