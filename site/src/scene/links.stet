// A cave's links. Draw them over the creatures and under the ledges, so that none is hidden.
import ../making/design { Design }
import ../rules/ledges { Ledge, letter }
import ./layout { place }
import ./point { path_through }

pub view Links(design: Design, faulty: List<(Ledge, Ledge)> = []) {
  <g class="links">
    // The dark edges all go first, so that one link doesn't cut another where they cross.
    <path class="edges" d={design.cave.pairs().map(((a, b)) => line(design, a, b)).join("")}/>
    for (a, b) in design.cave.pairs() key "{a}-{b}" {
      <path
        class.faulty={faulty.has((a, b))}
        data-link="{letter(a)}{letter(b)}"
        d={line(design, a, b)}
      />
    }
  </g>
}

fn line(design: Design, a: Ledge, b: Ledge) -> Text {
  path_through([place(design, a), place(design, b)])
}
