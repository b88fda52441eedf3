import ../rules/ledges { ledges_named }
import ./design { Spot }
import ./helpers { lasso, relinked, star }

// Two copies of Lasso, with the ids 1 and 2, and a pearl in each.
fn twins() -> Shelf {
  var shelf = Shelf()
  for id in 1..=2 {
    shelf.restore(id, Entry { code: code_of(lasso()), pearls: ["crab"] })
  }

  shelf
}

fn with_a_moved() -> Design {
  var changed = lasso()
  changed.spots[0] = Spot(600, 90)
  changed
}

test "a change to the links, the opening or the rests clears that cave's pearls, and no other does" {
  (changed, is_kept) = each(
    (lasso("The Nursery"), true),
    (with_a_moved(), true),
    (relinked(lasso(), "AB"), false),
    (Design { ..lasso(), opening: ledges_named("ABCDFHIJ") }, false),
    (Design { ..lasso(), rest_every: 3 }, false),
  )
  var shelf = twins()
  expect shelf.save(1, changed) == 1 and shelf.design(1) == changed
  expect shelf.has_pearl(1, "crab") == is_kept and not shelf.has_pearl(1, "octopus")
  expect shelf.design(2) == lasso() and shelf.has_pearl(2, "crab")

  // A game that began before the change can't win a pearl for what the cave has become.
  shelf.award(1, lasso(), "octopus")
  expect shelf.has_pearl(1, "octopus") == is_kept
}

test "a shared cave is added unless one is the same in every way" {
  var shelf = twins()
  expect shelf.receive(lasso()) == 1 and shelf.has_pearl(1, "crab")
  (renamed, moved) = (shelf.receive(lasso("lasso")), shelf.receive(with_a_moved()))
  expect shelf.entries.keys() == [1, 2, renamed, moved] and not shelf.has_pearl(renamed, "crab")
}

test "deleting keeps the order of the rest, and saving a deleted cave makes a new one" {
  var shelf = twins()
  third = shelf.save(none, star(1))
  shelf.remove(1)
  fourth = shelf.save(1, lasso())
  expect fourth != 1 and not shelf.has_pearl(fourth, "crab")
  expect shelf.entries.keys() == [2, third, fourth]
}
