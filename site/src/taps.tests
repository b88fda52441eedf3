import test_tabs { BrowserTab, css, wait }
import ./helpers { answer, headline, held, open_as }

with test_tabs

// Two players, at the end of night 2.
fn with_a_rest_due() -> BrowserTab {
  tab = open_as("Two players")
  answer(tab, "GFG")
  answer(tab, "FGF")
  tab
}

test "a double click rests an arm, and doesn't make the crab's raid too" {
  tab = with_a_rest_due()
  helpers.tap(tab, "A")
  wait(120ms)
  helpers.tap(tab, "A")
  expect held(tab) == "BCEFHIJ" and headline(tab) == "The crab is on the prowl"
  expect tab.texts(css(".tonight")) == ["3"]
  wait(1s)
  helpers.tap(tab, "A")
  expect headline(tab) == "The crab raids A"
}

type Input = click | touch | letter | enter | space

fn pick(tab: BrowserTab, input: Input, name: Str) {
  ledge = css("#ledge-{name}")
  match input {
    :click => tab.click(ledge)
    :touch => tab.tap(ledge)
    :letter => tab.press(name.lower_ascii())
    :enter | :space => tab.press_in(ledge, input.name)
  }
}

// Rests an arm, and says whether the crab's raid counts after a delay.
fn is_raided(tab: BrowserTab, first: Input, delay: Duration, second: Input, name: Str) -> Bool {
  pick(tab, first, "A")
  wait(delay)
  pick(tab, second, name)
  found = headline(tab) == "The crab raids {name}"
  if found { tab.press("z") }
  tab.press("z")
  expect headline(tab) == "An arm must rest"
  wait(1s)
  found
}

test "after a rest, all that's ignored is a second click on that ledge within half a second" {
  set_time_limit(120s)
  tab = with_a_rest_due()
  first = each(Input.click, Input.letter, Input.enter, Input.space)
  for second in [Input.click, Input.letter, Input.enter, Input.space] {
    for delay in [0ms, 120ms, 490ms, 500ms] {
      is_double = first == :click and second == :click and delay < 500ms
      expect is_raided(tab, first, delay, second, "A") == not is_double
    }

    expect is_raided(tab, first, 120ms, second, "D")
  }
}

test "a touch counts as a click" {
  set_time_limit(120s)
  tab = with_a_rest_due()
  for (first, second) in [
    (Input.touch, Input.touch),
    (Input.touch, Input.click),
    (Input.click, Input.touch),
  ] {
    expect not is_raided(tab, first, 120ms, second, "A")
  }

  expect is_raided(tab, :touch, 500ms, :touch, "A") and is_raided(tab, :touch, 120ms, :touch, "D")
}

test "the half second runs from the rest, whatever is clicked meanwhile" {
  tab = with_a_rest_due()
  helpers.tap(tab, "A")
  tab.press("z")
  helpers.tap(tab, "B")
  wait(400ms)
  helpers.tap(tab, "AB")
  expect headline(tab) == "The crab is on the prowl"
  wait(100ms)
  helpers.tap(tab, "B")
  expect headline(tab) == "The crab raids B"
}

test "a click that rests no arm holds nothing up" {
  tab = with_a_rest_due()
  helpers.tap(tab, "DAD")
  expect headline(tab) == "The crab raids D"
}
