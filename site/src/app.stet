import widgets/dialog
import ./panels/calendar { Calendar }
import ./panels/setup { Setup }
import ./panels/turn { PlayBoard, Prompt, Tools }
import ./panels/verdict { Verdict }
import ./session

view Page() {
  <div class="app dark">
    <header>
      <h1>"Eight Arms on Watch"</h1>
    </header>
    <main>
      <div class="stage">
        <Calendar position={session.position}/>
        <PlayBoard/>
      </div>
      <div class="controls">
        <Setup/>
        <Prompt/>
        <Verdict position={session.position}/>
        <Tools/>
      </div>
    </main>
    <dialog.ConfirmDialog/>
  </div>
}
