// Steps through a game, and through the ways that it could have gone.
import icons { Icon }
import widgets/tabs
import ../review_words { caption, summary, title }
import ../rules/history { History }
import ../rules/reply { Reply, keep_still }
import ../rules/review { LineKind, Review }
import ../scene/board { Board, Marks }
import ../session
import ./calendar { Calendar }
import ./verdict { Verdict }

pub view ReviewScreen(review: Review) {
  var kind = LineKind.played
  var step = review.line(:played).key_step
  live record = review.line(@kind).record

  fn show(next: LineKind) {
    @kind = next
    @step = review.line(next).key_step
  }

  <Replay record={@record} step={@step}/>
  <div class="controls">
    <section class="panel summary">
      <h2 tabindex="-1" autofocus>{title(review)}</h2>
      <p>{summary(review)}</p>
    </section>
    <section class="panel">
      <tabs.Tabs
        id="lines"
        aria-label="Lines of play"
        items={review.lines.map(line => line.kind)}
        selected={@kind}
        on.select={show(value)}
      >
        view label(item) { {item.label} }
      </tabs.Tabs>
      <tabs.Panel id="lines" class="line">
        <Timeline record={@record} step={edit @step}/>
      </tabs.Panel>
    </section>
    <Verdict position={@record.positions[@step]}/>
    <div class="row">
      <button class="primary" disabled={@step == 0} on.click={session.retry(@kind, @step)}>
        "Retry this move"
      </button>
      <button on.click={session.close_review()}>"Back to the game"</button>
    </div>
  </div>
}

// Draws the move that led to a step. A reply is drawn over the raid that it answered.
view Replay(record: History, step: Int) {
  live before = record.positions[max(step - 1, 0)]
  live after = record.positions[step]
  live move = if step == 0 or @after.is_over() { none } else { some(record.moves[step - 1]) }
  live slides: Reply = if @move is some(:reply(reply)) { reply } else { keep_still }
  live marks = if @move is some(:rest(ledge)) { Marks { chosen: ledge } } else { Marks {} }

  <div class="stage">
    <Calendar position={if @after.is_over() { @after } else { @before }}/>
    <Board
      design={session.design}
      game={if @move is some(:reply(_)) { @before } else { @after }}
      slides={@slides}
      marks={@marks}
    />
  </div>
}

// A bar for each step, which is tall if the defense is safe there and short if it's breakable.
view Timeline(record: History, edit step: Int) {
  <div class="timeline">
    for i, position in record.positions key i {
      is_safe = session.solved is some(solved) and solved.is_safe(position)
      <button
        class="bar plain"
        class.safe={is_safe}
        class.breakable={not is_safe}
        tabindex="-1"
        aria-label={caption(record, i)}
        aria-pressed={i == @step}
        on.click={@step = i}
      ></button>
    }
  </div>
  <div class="stepper">
    <button class="icon" aria-label="Previous move" disabled={@step == 0} on.click={@step -= 1}>
      <Icon name={icons.chevron_left}/>
    </button>
    <p id="caption" role="status">{caption(record, @step)}</p>
    <button
      class="icon"
      aria-label="Next move"
      disabled={@step == record.moves.size}
      on.click={@step += 1}
    >
      <Icon name={icons.chevron_right}/>
    </button>
  </div>
}
