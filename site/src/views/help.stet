import widgets/shortcuts
import ./commands { commands }
import ./overlay { Overlay }

pub view Help(on.close) {
  <Overlay title="How to play" on.close={on.close()}>
    <p>
      "Bring the caravan to the far town, with as few winds as you can. Each day has three parts."
    </p>
    <ol>
      <li>
        <b>"You release a wind. "</b>
        "A dune of size 1 goes three squares, a 2 goes two, and any other goes one. "
        "One that catches up with another merges with it, and their sizes add up. "
        "Sand that leaves by one edge comes back by the other."
      </li>
      <li>
        <b>"The caravan walks "</b>
        "to the next flag, if no dune has landed on the outlined squares. Otherwise it waits. "
        "A dune that lands on the caravan does no harm."
      </li>
      <li>
        <b>"Everyone drinks. "</b>
        "That empties a waterskin, but camping beside an uncovered well fills them all. "
        "If the water or the winds run out before the town, the journey is lost."
      </li>
    </ol>
    <p>"Par is the fewest winds that can do it, and earns three stars. One wind more earns two."</p>
    <p>
      "To foresee a wind, point at its button, or drag across the desert. "
      "Let go of a drag to release the wind, or drag back to keep it."
    </p>
    <shortcuts.Sheet class="wide-only" commands={commands}/>
  </Overlay>
}
