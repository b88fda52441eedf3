// Choosing who plays, and in what water.
import ../levels { Water }
import ../modes { Mode }
import ../session
import ../words

pub view Setup() {
  <div class="choices" role="group" aria-label="Play as">
    for mode in Mode.all {
      <button
        aria-pressed={mode == session.mode}
        on.click={session.choose(session.venue, mode, session.water)}
      >
        {mode.label}
      </button>
    }
  </div>
  if session.mode.water is none {
    <div class="choices" role="group" aria-label="Water">
      for water in Water.all {
        <button
          aria-pressed={water == session.water}
          on.click={session.choose(session.venue, session.mode, water)}
        >
          "{water.label}: {words.nights(session.venue.season(water).nights)}"
        </button>
      }
    </div>
  }
}
