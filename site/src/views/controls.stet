// Everything that stands beside the picture, or under it on a phone.
import icons { Icon }
import ../rules/words
import ../state/cues
import ../state/game
import ./legend { Legend }
import ./supplies { Supplies }
import ./winds { Winds }

pub view Controls() {
  <p class="story">{game.tale.story}</p>
  <Supplies/>
  <Narrator/>
  <Winds/>
  <div class="tools">
    <button disabled={not game.can_undo} on.click={game.take_back()}>
      <Icon name={icons.undo_2}/>"Undo"
    </button>
    <button disabled={game.journey.days.is_empty()} on.click={game.start_over()}>
      <Icon name={icons.rotate_ccw}/>"Start over"
    </button>
    <button disabled={game.journey.fate() == :arrived} on.click={game.ask_hoopoe()}>
      <Icon name={icons.bird}/>"Hint"
    </button>
  </div>
  <p class="tip">
    "Point at a wind, or drag across the desert, to see what it will do before you let it go."
  </p>
  <div class="key"><Legend/></div>
}

view Narrator() {
  live crossing = game.journey.crossing

  <p id="narrator" role="status">
    if cues.advice is some(advice) {
      <em>{advice.spoken()}</em>
    } else if game.journey.days.last() is some(day) {
      <b>"Day {game.journey.days.size}. "</b>
      {words.report(@crossing, day)}
    } else {
      {game.tale.lesson}
    }
  </p>
}
