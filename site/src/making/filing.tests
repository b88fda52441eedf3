import ./code { code_of }
import ./helpers { lasso, loop_cave, star }

// With so few, a cave is often added beside its twin, or again after it was deleted.
type Which = first | second | third
type Step = add(Which) | receive(Which) | change(Which, Which) | award(Which) | remove(Which)

fn read(texts: Map<Text, Text>) -> Filing {
  Filing(json.decode<OldList>(texts.get("caves") else ""), texts)
}

test "one write stores any change, and the shelf reads back in order, with no id used twice" (
  steps: List<Step>,
) {
  designs = [lasso(), loop_cave(), star(1)]
  old_entries =
    Map.of([1, 2], id => (id, Entry { code: code_of(designs[id]), pearls: ["octopus"] }))
  var texts = Map<Text, Text>()
  texts["caves"] = json.encode(OldList { entries: old_entries, next_id: 3 })
  var ids: List<Int> = [1, 2], deleted = List<Int>()
  for step in steps {
    filing = read(texts)
    var shelf = filing.shelf()
    id = match step {
      :add(which) => shelf.save(none, designs[Int(which)])
      :receive(which) => shelf.receive(designs[Int(which)])
      :change(at, which) => shelf.save(ids.get(Int(at)) else continue, designs[Int(which)])
      :award(at) | :remove(at) => ids.get(Int(at)) else continue
    }

    expect not deleted.has(id)
    if not ids.has(id) { ids.push(id) }
    if step is :award(_) and shelf.design(id) is some(played) { shelf.award(id, played, "crab") }
    if step is :remove(_) {
      shelf.remove(id)
      ids.retain(other => other != id)
      deleted.push(id)
    }

    (key, text) = filing.write_for(id, shelf.entries.get(id))

    // A full storage still takes a shorter text, so deleting always makes room.
    if step is :remove(_) { expect text.size < (texts.get(key) else "").size }
    texts[key] = text
    stored = read(texts).shelf()
    expect stored.entries == shelf.entries and stored.entries.keys() == ids
  }
}

test "a card that can't be read spoils no other, and isn't written over" {
  var shelf = Shelf()
  (damaged, whole) = (shelf.save(none, lasso()), shelf.save(none, star(1)))
  var texts = Map<Text, Text>()
  texts["caves"] = `{"entries":[],"next_id":1}`
  texts["cave/{damaged}"] = `{"place":1,"ent`
  texts["cave/{whole}"] = read(texts).write_for(whole, shelf.entries.get(whole)).1
  shelf = read(texts).shelf()
  expect shelf.entries.keys() == [whole] and shelf.save(none, lasso()) != damaged
}
