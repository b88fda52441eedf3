import icons { Icon }
import ../cave_actions { Subject }
import ../levels { Level }
import ../making/design { Design }
import ../modes { Mode }
import ../pearls
import ../saved_caves
import ../scene/sketch { Sketch }
import ../session
import ../venue { CaveId, Venue }
import ../words
import ./overlay { Overlay }
import ./share { Share }

const sides: List<Mode> = [:octopus, :crab]

pub view CavePicker(on.draw: Subject, on.close) {
  <Overlay title="Choose a cave" on.close={on.close()}>
    <div class="row">
      <p class="muted">
        "Each has two pearls: one for beating the page as the octopus, and one as the crab."
      </p>
      <button
        class="primary end"
        on.click={on.draw(Subject { id: none, original: session.design })}
      >
        <Icon name={icons.plus}/>"Make a cave"
      </button>
    </div>
    <div class="caves" tabindex="-1">
      for level in Level.all {
        <Tile
          id="cave-{level.name}"
          cave={CaveId.level(level)}
          design={level.design()}
          venue={Venue.level(level)}
          on.click={
            cave_actions.open(:level(level))
            on.close()
          }
        />
      }
      for id in saved_caves.shelf.entries.keys() {
        design = saved_caves.shelf.design(id) else continue
        <SavedCave
          on.edit={on.draw(Subject { id, original: design })}
          id={id}
          design={design}
          on.pick={
            cave_actions.open(:saved(id))
            on.close()
          }
        />
      }
    </div>
  </Overlay>
}

view SavedCave(id: Int, design: Design, on.pick, on.edit) {
  var is_sharing = false

  task work_out {
    restart on design

    _ = await saved_caves.with_season(design)
  }

  <div class="saved">
    <Tile
      id="cave-{id}"
      cave={CaveId.saved(id)}
      design={design}
      venue={saved_caves.known(design).map(cave => Venue.made(id, cave))}
      on.click={on.pick()}
    />
    <div class="actions">
      <button class="small" aria-label="Edit {design.name}" on.click={on.edit()}>"Edit"</button>
      <button class="small" aria-label="Share {design.name}" on.click={@is_sharing = true}>
        "Share"
      </button>
      <button
        class="small"
        aria-label="Delete {design.name}"
        on.click={cave_actions.delete(id, design.name)}
      >
        "Delete"
      </button>
    </div>
    if @is_sharing { <Share design={design} on.close={@is_sharing = false}/> }
  </div>
}

// There's no `venue` until the cave's season has been worked out.
view Tile(cave: CaveId, design: Design, venue: Venue?, ...button) {
  live length: Text = if venue is some(known) {
    words.nights(known.season(session.water).nights)
  } else {
    "counting nights…"
  }

  <button class="cave plain" aria-pressed={session.venue.id() == cave} ...>
    <Sketch design={design} formation={design.opening} aria-hidden="true"/>
    <strong class="cave-name">{design.name}</strong>
    <small>"{design.cave.ledges.size()} ledges, {@length}"</small>
    <span class="pearls">
      for mode in sides {
        is_won = pearls.has(cave, mode)
        <span class="pearl" class.won={is_won}>
          {mode.label} if is_won { <span class="sr-only">" won"</span> }
        </span>
      }
    </span>
  </button>
}
