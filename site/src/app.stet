import icons { Icon }
import widgets/dialog
import ./panels/calendar { Calendar }
import ./panels/caves { CavePicker }
import ./panels/review_screen { ReviewScreen }
import ./panels/setup { Setup }
import ./panels/turn { PlayBoard, Prompt, Tools }
import ./panels/verdict { Verdict }
import ./session

var is_choosing = false

view Page() {
  <div class="app dark">
    <header>
      <h1>"Eight Arms on Watch"</h1>
      <button id="choose-cave" aria-haspopup="dialog" on.click={@is_choosing = true}>
        {session.level.title}<Icon name={icons.chevron_down}/>
      </button>
    </header>
    <main>
      if session.under_review is some(review) {
        <ReviewScreen review={review}/>
      } else {
        <GameScreen/>
      }
    </main>
    if @is_choosing { <CavePicker on.close={@is_choosing = false}/> }
    <dialog.ConfirmDialog/>
  </div>
}

view GameScreen() {
  <div class="stage">
    <Calendar position={session.position}/>
    <PlayBoard/>
  </div>
  <div class="controls">
    <Setup/>
    <Prompt/>
    <Verdict position={session.position}/>
    <Tools/>
  </div>
}
