import ./ledges { ledge_named }
import ./reply { Reply, keep_still }

// Reads a reply such as "AB CA", in which the arm on A goes to B and the one on C goes to A.
pub fn slides(pairs: Str) -> Reply {
  var found = keep_still
  for pair in pairs.words() { found[ledge_named(pair[0])] = ledge_named(pair[1]) }
  found
}
