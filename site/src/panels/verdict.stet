import ../rules/game { Game }
import ../session
import ../words

// Says whether the defense in a position can still be broken.
pub view Verdict(position: Game) {
  <section class="verdict panel" aria-label="Outlook" aria-live="polite">
    if session.solved is some(solved) {
      standing = words.standing(solved, position)
      <h3 class="is-{standing.name}">{standing.label}</h3>
      <p>{words.outlook(solved, position)}</p>
    } else {
      <h3>"Not checked yet"</h3>
      <p>"Working through every raid and every rest…"</p>
    }
  </section>
}
