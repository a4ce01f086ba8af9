import widgets/shortcuts
import ./board
import ./commands { commands }
import ./overlay { Overlay }

pub view Help(on.close) {
  <Overlay title="How to play" on.close={on.close()}>
    <p>
      "Bring the caravan to the far town, with as few winds as you can. Each day has three parts."
    </p>
    <ol>
      <li>
        <b>"You release a wind. "</b>
        "A dune of size 1 goes three squares, a 2 goes two, and any other goes one. "
        "One that catches up with another merges with it, and their sizes add up. "
        "Sand that leaves by one edge comes back by the other."
      </li>
      <li>
        <b>"The caravan walks "</b>
        "to the next flag, if no dune has landed on the outlined squares. Otherwise it waits. "
        "A dune that lands on the caravan does no harm."
      </li>
      <li>
        <b>"Everyone drinks. "</b>
        "That empties a waterskin, but camping beside an uncovered well fills them all. "
        "If the water or the winds run out before the town, the journey is lost."
      </li>
    </ol>
    <p>"Par is the fewest winds that can do it, and earns three stars. One wind more earns two."</p>
    <p>
      "To foresee a wind, point at its button, or drag across the desert. "
      "Let go of a drag to release the wind, or drag back to keep it."
    </p>
    <shortcuts.Sheet class="wide-only" commands={commands}/>
    <Making/>
  </Overlay>
}

view Making() {
  <h3>"The workshop"</h3>
  <p>
    "To make a crossing of your own, open the list of crossings, and start a blank draft or a copy "
    "of the open crossing. Choose a tool and then a square, or use the arrow keys and the letters. "
    "The keys 1 to 9 heap a dune of that size. You have one draft, and it's saved as you go."
  </p>
  <ul>
    <li>
      <b>"The road "</b>
      "runs from the bottom row to the top, without crossing itself or an edge, and can't start on "
      "a dune. Camps cut it into 1 to 12 stages, each of 1 to 3 squares."
    </li>
    <li>
      <b>"A well "</b>
      "is off the road, directly beside one camp and no other. A camp may have one."
    </li>
    <li>
      <b>"There can be "</b>
      "up to 24 dunes of sizes 1 to 9, 0 to 3 of each wind, 1 to 6 waterskins, and a title of 1 to "
      "40 characters."
    </li>
  </ul>
  <p>
    "After each edit, the verdict names any limit that's broken, or else gives the par and how many "
    "ways make it. If it can be crossed, Keep adds it to your crossings, whose stars are apart from "
    "the chapters'. To rename one, copy it, change just its title and keep it."
  </p>
  <p>
    <b>"Try it "</b>
    "lets you play such a draft first, as a trial. Back to the workshop finds the draft as you left "
    "it, and trying again picks the trial up. A trial saves nothing, and a reload forgets it. But if "
    "you keep the draft, your best arrival on it becomes its record, unless you have a better one."
  </p>
  <p>
    "To send a crossing to a friend, press Copy link in the list. The link has none of your play."
  </p>
  <shortcuts.Sheet class="wide-only" commands={board.commands}/>
}
