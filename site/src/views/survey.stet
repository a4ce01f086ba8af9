// This is for a screen reader to read at will, so it's in no live region.
import ../rules/survey
import ../state/game

pub view Survey() {
  <section id="survey" class="sr-only" aria-labelledby="survey-title">
    <h3 id="survey-title">"The desert in words"</h3>
    <p>{survey.bearings}</p>
    <ul>
      for i, sentence in survey.sentences(game.journey.crossing, game.journey.now) key i {
        <li>{sentence}</li>
      }
    </ul>
  </section>
}
