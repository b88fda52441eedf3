// A design as one line of text, which is how it's both saved and shared. It has the rests, the
// opening, the ledges, the links, the name and a checksum, as in
// "2.ABCEFHIJ.A605x100-B800x155-….AC-BC-….TG9vcA.1a2b3c4d". It has no season, so it can't have a
// wrong one.
import codec
import crc
import ../rules/cave { Cave }
import ../rules/forecast { Stint }
import ../rules/ledges { Ledge, letter, max_ledges, no_ledges }
import ./design { Design, Spot, drawing_height, drawing_width, nowhere }
import ./faults { can_be_saved, faults }

pub fn code_of(design: Design) -> Text {
  spots = design.cave.ledges.list()
    .map(ledge => "{letter(ledge)}{design.spots[ledge].x}x{design.spots[ledge].y}")
  body = [
    "{design.rest_every}",
    design.opening.list().map(letter).join(""),
    spots.join("-"),
    design.cave.pairs().map(((a, b)) => letter(a) + letter(b)).join("-"),
    codec.base64_url(design.name),
  ].join(".")
  "{body}.{crc.crc32(0, body).hex(8)}"
}

// Returns none unless this is the very code of a design that could be saved.
pub fn design_in(code: Str) -> Design? {
  claim if result is some(design) { can_be_saved(design) and code_of(design) == code }

  design = try parse(code)
  if code_of(design) == code and faults(design).is_empty() { design } else { none }
}

fn parse(code: Str) -> Design? {
  [rests, arms, spots, links, name, _] = code.split('.').list() else return none
  var design = Design {
    name: try (try codec.from_base64_exact(name, codec.base64_url_safe)).utf8(),
    cave: Cave(""),
    spots: [nowhere; max_ledges],
    opening: no_ledges,
    rest_every: try Stint.of(try rests.to_int()),
  }

  for arm in arms.bytes { design.opening = design.opening.plus(try ledge_in(arm)) }
  for part in spots.split('-') {
    ledge = try ledge_in(try part.bytes.first())
    design.cave.add_ledge(ledge)
    design.spots[ledge] = try spot_in(part[1..])
  }

  for part in links.split('-') {
    [first, second] = part.bytes else return none
    (a, b) = (try ledge_in(first), try ledge_in(second))
    if a == b or not design.cave.ledges.has(a) or not design.cave.ledges.has(b) { return none }
    design.cave.toggle_link(a, b)
  }

  design
}

fn ledge_in(name: u8) -> Ledge? { Ledge.of(Int(name) - 'A') }

fn spot_in(text: Str) -> Spot? {
  (left, some(right)) = text.cut('x') else return none
  (x, y) = (try left.to_int(), try right.to_int())
  if 0 <= x <= drawing_width and 0 <= y <= drawing_height { Spot(x, y) } else { none }
}
