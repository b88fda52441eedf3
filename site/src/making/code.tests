import ../levels { Level }
import ../rules/ledges { ledges_named }
import ./helpers { loop_cave, relinked, star, two_rings }

// People have saved and sent codes like this one, so it has to go on being read.
const loop_code = "1.ABCEFHIJ.A605x100-B800x155-C700x360-D840x515-E580x555-F445x675-G320x505-H110x405-I280x310-J265x110.AC-AI-BC-CD-CE-EF-FG-GI-HI-IJ.TG9vcA.5f148c34"

expect code_of(loop_cave()) == loop_code and design_in(loop_code) == loop_cave()

test "a design is read back whole, whatever its name and its letters" (name: Text, spot: Spot) {
  var without_b = loop_cave()
  without_b.remove_ledge(1)
  without_b.opening = ledges_named("ACDEFHIJ")
  for start in [without_b, star(1), two_rings(), Level.gullet.design()] {
    var changed = Design { ..start, name }
    expect design_in(code_of(changed)) == if faults(changed) == [] { changed } else { none }
    changed.spots[0] = spot
    expect design_in(code_of(changed)) == if faults(changed) == [] { changed } else { none }
  }
}

test "a code that's cut short, or has any one character changed, is refused" {
  for at in 0..loop_code.size {
    expect design_in(loop_code[..at]) is none
    for other in ["1", "B", "-", ".", "x", "ë"] {
      changed = loop_code[..at] + other + loop_code[at + 1..]
      expect changed == loop_code or design_in(changed) is none
    }
  }
}

test "a true checksum doesn't let a bad cave in" {
  (was, now) = each(
    ("1.", "0."),
    ("1.", "5."),
    ("ABCEFHIJ", "ABCDEFGJ"),
    ("ABCEFHIJ", "ABCEFHI"),
    ("ABCEFHIJ", "ABCEFHII"),
    ("ABCEFHIJ", "ABCEFHIK"),
    ("ABCEFHIJ", "ABCDEFHIJ"),
    ("A605x100", "A605x10"),
    ("A605x100", "A605x99999999999999999999"),
    ("A605x100", "A800x155"),
    ("J265x110", "J265x110-Q100x100"),
    ("AC-", "AA-AC-"),
    ("AC-AI", "AC-AI-AK"),
    ("-CD", ""),
    ("TG9vcA", ""),
    ("TG9vcA", "_w"),
  )
  body = loop_code.cut_last('.').0.replace(was, now)
  expect design_in("{body}.{crc.crc32(0, body).hex(8)}") is none
}

test "a cave with a 25th link is refused" {
  expect design_in(code_of(relinked(two_rings(), "AD"))) is none
}
