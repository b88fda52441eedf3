import widgets/shortcuts
import ../keyboard
import ../scene/creatures { Crab, Egg, Mother }
import ./overlay { Overlay }

pub view Help(on.close) {
  <Overlay title="How to play" on.close={on.close()}>
    <div class="rules">
      <svg viewBox="-45 -42 90 76" aria-hidden="true"><Crab/></svg>
      <p>
        <strong>"Each night, the crab raids a bare ledge. "</strong>
        "If no active arm is one link from it, the crab takes the egg and wins."
      </p>
      <svg viewBox="-90 -106 180 154" aria-hidden="true"><Mother/></svg>
      <p>
        <strong>"The mother slides a neighboring arm onto that ledge. "</strong>
        "Her other arms may each move one link too, but no two may share a ledge. "
        "A ledge turns red when no arm can reach it."
      </p>
      <svg viewBox="-45 -38 90 76" aria-hidden="true"><Egg/></svg>
      <p>
        <strong>"Every few nights, another arm must rest. "</strong>
        "She picks which, and it doesn't come back. If she answers the last raid, the eggs hatch."
      </p>
    </div>
    <p>
      "Against the page, you always start with a way to win. The octopus gets warm water, where a "
      "perfect defense just holds. The crab gets cold water, where the eggs need one night more."
    </p>
    <h3>"Keys"</h3>
    <p class="muted">"A ledge's letter taps it."</p>
    <shortcuts.Sheet commands={keyboard.commands}/>
  </Overlay>
}
