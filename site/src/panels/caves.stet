import ../levels { Level }
import ../modes { Mode }
import ../pearls
import ../scene/sketch { Sketch }
import ../session
import ./overlay { Overlay }

pub view CavePicker(on.close) {
  fn pick(level: Level) {
    session.choose(level, session.mode, session.water)
    on.close()
  }

  <Overlay title="Choose a cave" on.close={on.close()}>
    <p class="muted">
      "Each has two pearls: one for beating the page as the octopus, and one as the crab."
    </p>
    <div class="caves">
      for level in Level.all {
        <button
          id="cave-{level.name}"
          class="cave plain"
          aria-pressed={level == session.level}
          on.click={pick(level)}
        >
          <Sketch
            design={level.design()}
            formation={level.start(:warm).formation}
            aria-hidden="true"
          />
          <strong>{level.title}</strong>
          <small>
            "{level.cave().ledges.size()} ledges, {level.season(session.water).nights} nights"
          </small>
          <span class="pearls">
            for mode in [Mode.octopus, Mode.crab] {
              is_won = pearls.has(level, mode)
              <span class="pearl" class.won={is_won}>
                {mode.label} if is_won { <span class="sr-only">" won"</span> }
              </span>
            }
          </span>
        </button>
      }
    </div>
  </Overlay>
}
