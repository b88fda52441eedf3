import ./panels/calendar { Calendar }
import ./panels/turn { PlayBoard, Prompt, Tools }
import ./session

view Page() {
  <div class="app dark">
    <header>
      <h1>"Eight Arms on Watch"</h1>
    </header>
    <main>
      <div class="stage">
        <Calendar position={session.position}/>
        <PlayBoard/>
      </div>
      <div class="controls">
        <Prompt/>
        <Tools/>
      </div>
    </main>
  </div>
}
