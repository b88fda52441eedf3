import widgets/shortcuts
import ../editor_keys
import ../keyboard
import ../making/faults { longest_name, max_links, min_ledges }
import ../rules/ledges { max_ledges }
import ../scene/creatures { Crab, Egg, Mother }
import ./overlay { Overlay }

pub view Help(on.close) {
  <Overlay title="How to play" on.close={on.close()}>
    <div class="rules">
      <svg viewBox="-45 -42 90 76" aria-hidden="true"><Crab/></svg>
      <p>
        <strong>"Each night, the crab raids a bare ledge. "</strong>
        "If no active arm is one link from it, the crab takes the egg and wins."
      </p>
      <svg viewBox="-90 -106 180 154" aria-hidden="true"><Mother/></svg>
      <p>
        <strong>"The mother slides a neighboring arm onto that ledge. "</strong>
        "Her other arms may each move one link too, but no two may share a ledge. "
        "A ledge turns red when no arm can reach it."
      </p>
      <svg viewBox="-45 -38 90 76" aria-hidden="true"><Egg/></svg>
      <p>
        <strong>"Every few nights, another arm must rest. "</strong>
        "She picks which, and it doesn't come back. If she answers the last raid, the eggs hatch."
      </p>
    </div>
    <p>
      "Against the page, you always start with a way to win. The octopus gets warm water, where a "
      "perfect defense just holds. The crab gets cold water, where the eggs need one night more."
    </p>
    <h3>"Sliding a row"</h3>
    <p>
      <strong>"Drag an arm to a far ledge, and the arms between move up. "</strong>
      "A row is a run of linked ledges that all hold an arm. If one leads from your arm to a bare "
      "ledge, each arm in it moves up one place, so you give up only the ledge that you began on. "
      "Tapping the arm and then the ledge does the same, and so do their keys."
    </p>
    <p>
      "With an arm in hand, every ledge that it can be sent to is marked. The shortest row is taken, "
      "or among ties the first in alphabetical order, but never one that would leave an arm two "
      "links from where it began the night. Mix rows and single slides as you like: nothing is "
      "played until Hold here, and Reset clears it all."
    </p>
    <h3>"Keys"</h3>
    <p class="muted">"A ledge's letter taps it."</p>
    <shortcuts.Sheet commands={keyboard.commands}/>
    <MakingHelp/>
  </Overlay>
}

view MakingHelp() {
  <h3>"Caves of your own"</h3>
  <p>
    <strong>"Make a cave, in the list of caves, opens a copy of the one you're playing. "</strong>
    "Add, move and remove ledges, link them, place the arms, and choose a rest every 1, 2, 3 or 4 "
    "nights. The page works out the season: warm is the most nights that she's sure to get through, "
    "and cold is one more. Best opening places the arms for the longest one. To be saved, it needs:"
  </p>
  <ul id="limits">
    <li>"a name of 1 to {longest_name} characters;"</li>
    <li>"{min_ledges} to {max_ledges} ledges, all joined up, by {max_links} links at most;"</li>
    <li>"eight arms on different ledges, with every egg in reach;"</li>
    <li>
      "no ledge off the board, over another or over the mother, and no link through a third ledge."
    </li>
  </ul>
  <p>
    <strong>"Saved caves follow the six, and each has its own two pearls. "</strong>
    "Changing its links, opening or rests clears them, but renaming it or moving ledges doesn't. "
    "Saving a change to the cave you're playing begins a new season, and deleting it goes to The "
    "Nursery. Next cave stays among the six."
  </p>
  <p>
    <strong>"Share gives an address that holds the whole cave. "</strong>
    "Whoever opens it can play at once, and gets it in their list. It carries no pearls and no moves."
  </p>
  <h3>"Keys in the editor"</h3>
  <p class="muted">"A ledge's letter taps it, and the arrows move the chosen one."</p>
  <shortcuts.Sheet commands={editor_keys.commands}/>
}
