// Every formation that's safe to begin a night with.
import ../rules/season { Night }
import ../rules/survey { Survey }
import ../scene/sketch { Sketch }
import ../session
import ./overlay { Overlay }

const page_size = 20

pub view Atlas(solved: Frozen<Survey>, on.close) {
  var night = session.position.night

  <Overlay title="Safe formations" on.close={on.close()}>
    <div class="choices nights" role="group" aria-label="Night">
      for choice in 1..=solved.season.nights {
        <button
          aria-label="Night {choice}"
          aria-pressed={choice == @night}
          on.click={@night = choice}
        >
          "{choice}"
        </button>
      }
    </div>
    <Formations solved={solved} night={@night} key={@night}/>
  </Overlay>
}

view Formations(solved: Frozen<Survey>, night: Night) {
  var limit = page_size
  live arms = solved.season.arms_on(night)
  live all = solved.cave.formations(@arms)
  live covering = @all.count(formation => solved.cave.gaps(formation).size() == 0)
  live safe = solved.safe_formations(night)

  <dl class="stats">
    <div>
      <dt>"Ways to place {@arms.with_noun("arm", "arms")} on night {night}"</dt>
      <dd>{@all.size.with_commas()}</dd>
    </div>
    <div><dt>"Keep every egg in reach"</dt><dd>{@covering.with_commas()}</dd></div>
    <div><dt>"Safe until the eggs hatch"</dt><dd class="safe">{@safe.size.with_commas()}</dd></div>
  </dl>
  <div class="gallery">
    if @safe.is_empty() {
      <p class="empty">"However she begins this night, the crab can force an egg."</p>
    }
    for formation in @safe[..min(@limit, @safe.size)] key formation.index() {
      <figure>
        <Sketch design={session.design} formation={formation} aria-hidden="true"/>
        <figcaption>{formation.letters()}</figcaption>
      </figure>
    }
    if @limit < @safe.size {
      <button on.click={@limit += page_size}>"Show more"</button>
    }
  </div>
}
