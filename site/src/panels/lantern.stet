// The lantern shows what the solver knows about a move before it's made.
import ../rules/ledges { Ledges, no_ledges }
import ../rules/strategy { winning_ledges }
import ../session
import ../words

var is_lit = false

pub live starred: Ledges = if @is_lit
    and session.turn == :person
    and session.solved is some(solved) {
  winning_ledges(solved, session.position)
} else {
  no_ledges
}

pub view Lantern() {
  <section class="lantern panel">
    <label><input type="checkbox" role="switch" checked={edit @is_lit}/>"Lantern"</label>
    <p id="hint" aria-live="polite">
      if @is_lit and session.turn == :person and session.solved is some(solved) {
        <span class="lit">{words.hint(solved, session.plan)}</span>
      } else {
        "Shows whether a move is good before you make it."
      }
    </p>
  </section>
}
