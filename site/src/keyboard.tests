import test_tabs { css, open_tab, wait }
import ./helpers { answer, headline, held, open_as, tap }

with test_tabs

test "a night can be played by keys alone" {
  tab = open_as("Two players")
  for key in ["g", "shift+enter", "i", "g", "escape", "f", "g", "shift+enter", "shift+enter"] {
    tab.press(key)
  }

  expect held(tab) == "ABCEGHIJ" and tab.texts(css(".tonight")) == ["2"]
  tab.press("z")
  expect held(tab) == "ABCEFHIJ" and headline(tab) == "The crab raids G"
}

test "holding by key doesn't also press the button that has the focus" {
  tab = open_as("Two players")
  tab.press_in(css("#ledge-G"), "g")
  tap(tab, "FG")
  tab.press_in("Undo", "shift+enter")
  expect held(tab) == "ABCEGHIJ" and tab.texts(css(".tonight")) == ["2"]
}

test "keys can't make the page's move" {
  tab = open_as("Crab")
  for key in ["d", "s", "shift+enter"] { tab.press(key) }
  expect held(tab) == "ABCEFHIJ" and headline(tab) == "The crab raids D"
}

test "keys leave the game alone behind a review or the rules" {
  tab = open_as("Two players")
  tab.press("g")
  (open, close) = each(("Review", "Back to the game"), ("How to play", "Close"))
  tab.click(open)
  tab.press("z")
  tab.click(close)
  expect headline(tab) == "The crab raids G"
}

test "holding a key to rest an arm doesn't make the crab's raid too" {
  tab = open_as("Two players")
  answer(tab, "GFG")
  answer(tab, "FGF")
  tab.key_down("a")
  tab.key_repeat("a")
  expect held(tab) == "BCEFHIJ" and headline(tab) == "The crab is on the prowl"
}

test "a key does no more when it's held down than when it's pressed once" {
  set_time_limit(120s)
  tab = open_as("Two players")

  // Each of these taps a ledge: its letter, or Enter or Space with the focus on it.
  tapping_key = each(none, some("enter"), some("space"))

  // It's two nights with a rest, a third night's raid, and then Undo.
  for step in "g f g shift+enter f g f escape s shift+enter a g z".words() {
    var key: Text = step.strip_prefix("shift+") else step
    if step.starts_with("shift+") { tab.key_down("shift") }
    if tapping_key is some(other) and step is "a" | "f" | "g" {
      tab.focus(css("#ledge-{step.upper_ascii()}"))
      key = other
    }

    tab.key_down(key)
    once = tab.screen()
    tab.key_repeat(key)
    expect tab.screen() == once
    tab.key_up(key)
    if step.starts_with("shift+") { tab.key_up("shift") }
  }

  expect held(tab) == "BCEFHIJ" and headline(tab) == "The crab is on the prowl"
}

test "R opens no review before the first move" {
  tab = open_as("Two players")
  tab.press("r")
  expect tab.is_disabled("Review") and not tab.is_visible("Back to the game")
  tap(tab, "D")
  tab.press("r")
  expect tab.is_visible("Back to the game")
}

table button_for(order: Order) -> Str {
  :hold    => "Hold here"
  :reset   => "Reset"
  :suggest => "Suggest"
  :undo    => "Undo"
  :review  => "Review"
  :tap(_)  => ""
}

test "a key does nothing while its button is disabled or gone" {
  set_time_limit(120s)
  tab = open_tab("/")
  tab.click(each("Octopus", "Crab", "Two players", "Watch"))

  // It's the opening, a raid, a reply on the board, a reply that's made, and back to the opening.
  // All of that comes before the solver's answer, and again after it.
  for delay in [0ms, 100ms] {
    wait(delay)
    for step in ["g", "f", "g", "shift+enter", "z", "z", "z"] {
      for command in commands {
        button = css("button", text: button_for(command.id))
        if tab.is_visible(button) and tab.is_enabled(button) { continue }
        before = tab.screen()
        tab.press(command.keys)
        expect tab.screen() == before
      }

      tab.press(step)
    }
  }
}
