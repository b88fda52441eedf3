// The editor. It's a dialog that fills the window, so the game stays behind it just as it was.
import icons { Icon }
import router
import widgets/dialog
import widgets/shortcuts
import ../background
import ../cave_actions { Subject }
import ../editor_keys
import ../making/easel { Easel, Tool }
import ../making/faults { faults, max_links }
import ../making_words { complaint, instruction }
import ../rules/forecast { Forecast, Stint, longest_stint }
import ../rules/ledges { max_ledges }
import ../scene/drawing_board { DrawingBoard }
import ../words

const closing_question = "Close without saving your changes?"

pub view Editor(subject: Subject, on.save: Int, on.close) {
  var easel = Easel(subject.original)
  var listener = shortcuts.Listener()
  live question = @easel.question()
  live finished = @easel.finished()
  live is_changed = @easel.design != subject.original
  live effect = cave_actions.effect_of_saving(subject, @easel.design)
  live title = if subject.id is none { "Make a cave" } else { "Edit a cave" }

  task forecast {
    restart on @question

    (cave, rest_every) = @question else return
    found = await background.run(() => Forecast(cave, rest_every))
    @easel.learn(Frozen.of(found))
  }

  task guard_changes {
    run while @is_changed

    await router.ask_before_leaving(closing_question)
  }

  fn press(key: KeyEvent) {
    order = @listener.press(key, editor_keys.commands_for(@easel)) else return
    editor_keys.obey(edit @easel, order, key.repeat)
  }

  action save() {
    skip if running

    cave = @finished else return
    if await cave_actions.save(subject, cave) is some(id) { await on.save(id) }
  }

  action close() {
    skip if running

    if not @is_changed
        or await dialog.confirm(
          closing_question,
          accept: "Discard",
          decline: "Keep drawing",
          is_destructive: true,
        ) {
      await on.close()
    }
  }

  <dialog.Dialog class="editor" aria-label={@title} on.keydown={press(event)} on.close={close()}>
    <div class="row">
      <h2 tabindex="-1" autofocus>{@title}</h2>
      <button class="ghost icon end" aria-label="Close" on.click={close()}>
        <Icon name={icons.x}/>
      </button>
    </div>
    <div class="bench">
      <div class="stage">
        <Toolbar easel={edit @easel}/>
        <DrawingBoard
          easel={@easel}
          on.tap={@easel.tap(value)}
          on.tap_rock={@easel.tap_rock(value)}
          on.drag={@easel.drag(value.0, value.1, value.2)}
        />
      </div>
      <div class="controls">
        <Season easel={edit @easel}/>
        <section class="panel">
          <Rests easel={edit @easel}/>
          <label>"Name" <input value={@easel.design.name} on.input={@easel.rename(value)}/></label>
          if faults(@easel.design).has(:bad_name) {
            <p class="fault" role="alert">{complaint(:bad_name)}</p>
          }
          <button class="primary" disabled={@finished is none} on.click={save()}>"Save"</button>
          if @effect == :saves_and_clears_pearls {
            <p class="muted">"Saving this change clears the cave's pearls."</p>
          }
        </section>
        <details class="wide-only">
          <summary>"Keys"</summary>
          <p class="muted">"A ledge's letter taps it, and the arrows move the chosen one."</p>
          <shortcuts.Sheet commands={editor_keys.commands}/>
        </details>
      </div>
    </div>
  </dialog.Dialog>
}

view Toolbar(edit easel: Easel) {
  <div class="toolbar">
    <div class="choices" role="group" aria-label="Tool">
      for tool in Tool.all {
        <button aria-pressed={tool == @easel.tool} on.click={@easel.take_up(tool)}>
          {tool.label}
        </button>
      }
    </div>
    <p id="how-to-draw" role="status" class.breakable={@easel.refusal is not none}>
      {instruction(@easel)}
    </p>
  </div>
}

view Season(edit easel: Easel) {
  live cave = @easel.design.cave

  <div class="pair">
    <button on.click={@easel.add_ledge()}><Icon name={icons.plus}/>"Add a ledge"</button>
    <button disabled={not @easel.can_place_arms()} on.click={@easel.place_arms()}>
      <Icon name={icons.lightbulb}/>"Best opening"
    </button>
  </div>
  <section class="panel outlook">
    <div id="season" role="status">
      match @easel.prospect() {
        :warm(nights) => {
          <p>"Warm: " <strong>{words.nights(nights)}</strong></p>
          <p>"Cold: " <strong>{words.nights(nights + 1)}</strong></p>
        }
        :working => <p>"Working out the season…"</p>
        :incomplete => <p>"There's no season yet."</p>
      }
    </div>
    <div class="faults" aria-live="polite">
      for i, fault in faults(@easel.design) key i {
        if fault != :bad_name { <p class="fault">{complaint(fault)}</p> }
      }
    </div>
    <p id="counts" class="muted">
      "{@cave.ledges.size()} of {max_ledges} ledges, {@cave.link_count()} of {max_links} links"
    </p>
  </section>
}

view Rests(edit easel: Easel) {
  <p>"An arm rests after every {words.stint(@easel.design.rest_every)}."</p>
  <div class="choices" role="group" aria-label="Rests">
    for rest_every in 1..=longest_stint {
      <button
        aria-label="Rest every {words.stint(rest_every)}"
        aria-pressed={rest_every == @easel.design.rest_every}
        on.click={@easel.set_rests(rest_every)}
      >
        "{rest_every}"
      </button>
    }
  </div>
}
