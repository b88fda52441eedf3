import icons { Icon }
import widgets/dialog
import widgets/toasts
import ./cave_actions { Subject }
import ./kept
import ./keyboard
import ./panels/atlas { Atlas }
import ./panels/calendar { Calendar }
import ./panels/caves { CavePicker }
import ./panels/editor { Editor }
import ./panels/help { Help }
import ./panels/lantern { Lantern }
import ./panels/review_screen { ReviewScreen }
import ./panels/setup { Setup }
import ./panels/turn { PlayBoard, Prompt, Tools }
import ./panels/verdict { Verdict }
import ./saved_caves
import ./session
import ./sitting { Sitting }
import ./words

// Retry has someone's consent only if they were asked, and said yes.
claim before Sitting.retry(_, _, _, has_consent) {
  if has_consent { dialog.confirm returned true }
}

// No cave is deleted without a yes.
claim before saved_caves.delete(_) { dialog.confirm returned true }

// Only `kept` writes to the storage, so no other code can hold a change that was refused.
claim never uses Storage.set except [kept.store]

type Sheet = caves | atlas | help | editor(Subject)

var sheet: Sheet? = none

fn open_editor(subject: Subject) {
  session.set_paused(true)
  @sheet = :editor(subject)
}

fn close_editor() {
  session.set_paused(false)
  @sheet = :caves
}

view Page() {
  <div class="app dark" on.keydown={keyboard.press(event)}>
    <header>
      <hgroup>
        <h1>"Eight Arms on Watch"</h1>
        <p role="status">
          if cave_actions.open.running {
            "Working out the cave's season…"
          } else {
            {words.goal(session.mode)}
          }
        </p>
      </hgroup>
      <button id="choose-cave" aria-haspopup="dialog" on.click={@sheet = :caves}>
        <span class="cave-name">{session.design.name}</span><Icon name={icons.chevron_down}/>
      </button>
      <button aria-haspopup="dialog" on.click={@sheet = :help}>"How to play"</button>
    </header>
    <main>
      if session.under_review is some(review) {
        <ReviewScreen review={review}/>
      } else {
        <GameScreen/>
      }
    </main>
    if @sheet == :caves {
      <CavePicker on.draw={open_editor(value)} on.close={@sheet = none}/>
    }
    if @sheet is some(:editor(subject)) {
      <Editor
        subject={subject}
        on.save={
          close_editor()
          Window.focus("cave-{value}")
        }
        on.close={close_editor()}
      />
    }
    if @sheet == :atlas and session.solved is some(solved) {
      <Atlas solved={solved} on.close={@sheet = none}/>
    }
    if @sheet == :help { <Help on.close={@sheet = none}/> }
    <dialog.ConfirmDialog/>
    <toasts.ToastList/>
  </div>
}

view GameScreen() {
  <div class="stage">
    <Calendar position={session.position}/>
    <PlayBoard/>
  </div>
  <div class="controls">
    <Setup/>
    <Prompt/>
    <Verdict position={session.position}/>
    if session.mode != :watch { <Lantern/> }
    <Tools on.open_atlas={@sheet = :atlas}/>
  </div>
}
