// The figures that a guide keeps an eye on.
import icons { Icon }
import ../state/game

pub view Supplies() {
  live now = game.journey.now
  live crossing = game.journey.crossing

  <dl>
    <div>
      <dt>"Water"</dt>
      <dd id="water">
        <span class="sr-only">"{@now.water} of {@crossing.skins}"</span>
        for skin in 0..@crossing.skins {
          <span class="skin" class.full={skin < @now.water}><Icon name={icons.droplet}/></span>
        }
      </dd>
    </div>
    <div>
      <dt>"Stages"</dt>
      <dd id="stages">"{@now.stages_done} " <small>"of {@crossing.stages.size}"</small></dd>
    </div>
    <div>
      <dt>"Winds used"</dt>
      <dd id="used">"{game.journey.days.size} " <small>"· par {game.tale.par}"</small></dd>
    </div>
  </dl>
}
