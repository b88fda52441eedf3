// The game in progress: its board, and the panel that says what to do.
import icons { Icon }
import ../cave_actions
import ../rules/draft { Draft }
import ../rules/ledges { Ledges, max_ledges, no_ledges }
import ../scene/board { Board, Marks }
import ../session
import ../taps
import ../words
import ./lantern

pub view PlayBoard() {
  live invited: Ledges = match session.position.phase {
    _ if session.turn == :page => no_ledges
    :prowling => session.position.cave.bare(session.position.formation)
    :raided(_) => session.plan.invited()
    :tiring => session.position.formation
    :hatched | :robbed(_) => no_ledges
  }

  live marks = Marks {
    invited: @invited,
    starred: lantern.starred,
    chosen: session.plan.held_arm().map(arm => session.plan.reply[arm]),
    drops: List.filled_by(max_ledges, from => session.plan.drops(from)),
  }

  // Each cave gets a board of its own, so that a drag can't outlive the ledge that it began on.
  <Board
    key={session.design}
    design={session.design}
    game={session.position}
    slides={session.plan.reply}
    marks={@marks}
    can_drag={session.is_replying}
    on.tap={taps.tap(value.0, value.1)}
    on.slide={session.drag(value.0, value.1)}
  />
}

pub view Prompt() {
  <section class="prompt panel">
    <div role="status">
      <h2>{words.headline(session.position)}</h2>
      <p id="instruction">{words.instruction(session.plan, session.turn)}</p>
    </div>
    if session.is_replying {
      <div class="row">
        <button
          class="primary"
          disabled={not session.plan.is_ready()}
          on.click={session.confirm_reply()}
        >
          "Hold here"
        </button>
        <button disabled={session.plan == Draft(session.position)} on.click={session.clear_reply()}>
          "Reset"
        </button>
        <button class="end" disabled={session.solved is none} on.click={session.suggest_reply()}>
          <Icon name={icons.lightbulb}/>"Suggest"
        </button>
      </div>
    } else if session.reward is some(reward) {
      <div class="row">
        if session.venue.next() is some(next) {
          <button class="primary" on.click={cave_actions.open(:level(next))}>"Next cave"</button>
        }
        <span id="reward" class.safe={reward == :won}>{words.announcement(reward)}</span>
      </div>
    } else if session.position.is_over() {
      <div class="row">
        <button class="primary" disabled={not session.can_review} on.click={session.open_review()}>
          "See what decided it"
        </button>
      </div>
    }
  </section>
}

pub view Tools(on.open_atlas) {
  <div class="tools">
    <button disabled={session.undo_step is none} on.click={session.undo()}>
      <Icon name={icons.undo_2}/>"Undo"
    </button>
    <button disabled={not session.can_review} on.click={session.open_review()}>
      <Icon name={icons.search}/>"Review"
    </button>
    <button disabled={session.solved is none} on.click={on.open_atlas()}>
      <Icon name={icons.layout_grid}/>"Safe formations"
    </button>
    <button on.click={session.start_over()}><Icon name={icons.rotate_ccw}/>"New season"</button>
  </div>
}
