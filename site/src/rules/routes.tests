import ./ledges { ledge_named, letter }

// Each word, such as "AB", is a step from its first ledge to its second.
fn route_in(pairs: Str, ends: Str) -> Text {
  var steps: Steps = [no_ledges; max_ledges]
  for pair in pairs.words() {
    from = ledge_named(pair[0])
    steps[from] = steps[from].plus(ledge_named(pair[1]))
  }

  route = best_route(steps, ledge_named(ends[0]), ledge_named(ends[1])) else return "none"
  route.map(letter).join("")
}

test "a shorter route beats one that's earlier in the alphabet" {
  expect route_in("AB BC CD AP PD", "AD") == "APD"
}

test "a tie is read from the start, and not from the end" {
  expect route_in("AB BE EF AC CD DF", "AF") == "ABEF"
  expect route_in("AB BE EF BD DF", "AF") == "ABDF"
}

test "a step goes one way, and a ring that leads nowhere is given up on" {
  expect route_in("AB BC", "CA") == "none"
  expect route_in("AB BC CA DE ED", "AD") == "none"
}

test "a route can have one ledge, or all of them" {
  expect route_in("", "AA") == "A"
  expect route_in("AB BC CD DE EF FG GH HI IJ JK KL LM MN NO OP", "AP") == "ABCDEFGHIJKLMNOP"
}
