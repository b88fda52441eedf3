import ./levels { Level }
import ./scene/board { Board }

var level = Level.nursery

view Page() {
  <main class="dark">
    <h1>"Eight Arms on Watch"</h1>
    for choice in Level.all {
      <button on.click={@level = choice}>{choice.title}</button>
    }
    <Board level={@level} game={@level.start(:warm)}/>
  </main>
}
