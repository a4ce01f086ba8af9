// This is for a screen reader to read at will, so it's in no live region.
import ../rules/survey
import ../state/game
import ../state/workshop

pub view Survey() {
  live sentences = if workshop.is_open {
    workshop.draft.sentences()
  } else {
    survey.sentences(game.journey.crossing, game.journey.now)
  }

  <section id="survey" class="sr-only" aria-labelledby="survey-title">
    <h3 id="survey-title">"The desert in words"</h3>
    <p>{survey.bearings}</p>
    <ul>
      for i, sentence in @sentences key i {
        <li>{sentence}</li>
      }
    </ul>
  </section>
}
