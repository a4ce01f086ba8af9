// The workshop's tools and fields, which stand where the game's controls do.
import icons { Icon }
import ../rules/draft { Tool }
import ../rules/grid { Wind }
import ../rules/limits { max_dune_size, max_of_each_wind, max_skins }
import ../rules/sand { DuneSize }
import ../state/workshop
import ./switching

pub view Bench() {
  live is_crossable = workshop.verdict is :crossable(_, _)

  <Tools/>
  <div class="actions">
    <button disabled={not workshop.can_undo} on.click={workshop.take_back()}>
      <Icon name={icons.undo_2}/>"Undo"
    </button>
    <button on.click={workshop.leave()}><Icon name={icons.door_open}/>"Leave"</button>
    <button id="try" disabled={not @is_crossable} on.click={switching.try_draft()}>
      <Icon name={icons.play}/>"Try it"
    </button>
    <button class="primary" disabled={not @is_crossable} on.click={switching.keep_draft()}>
      <Icon name={icons.check}/>"Keep"
    </button>
  </div>
  <div
    id="verdict"
    role="status"
    aria-busy={workshop.verdict is :pending}
    class.sound={@is_crossable}
  >
    for i, sentence in workshop.verdict.sentences() key i { <p>{sentence}</p> }
  </div>
  if workshop.is_unsaved {
    <p id="undrafted">"This browser wouldn't save the draft, so a reload will lose your edits."</p>
  }
  <Fields/>
  <p class="tip">{tip_for(workshop.tool)}</p>
  <p class="tip wide-only">
    "Or move with the arrow keys, and press R for road, C for a camp, W for a well, "
    "1 to 9 for a dune, and 0 to sweep one away."
  </p>
}

table tip_for(tool: Tool) -> Str {
  :road    => "Lay the road a square at a time, from the bottom row to the top. Choose one of its squares to cut it back."
  :camp    => "Choose a square of the road to pitch a camp there, or to strike it. The road's end is always a camp."
  :well    => "Choose a square beside a camp to dig a well there, or to fill it in."
  :dune(_) => "Choose a square to heap a dune of this size there."
  :sweep   => "Choose a dune to sweep it away."
}

view Tools() {
  var size: DuneSize = if workshop.tool is :dune(held) { held } else { 1 }

  <div class="tools" role="group" aria-label="Tools">
    <ToolButton tool={:road} label="Road"/>
    <ToolButton tool={:camp} label="Camp"/>
    <ToolButton tool={:well} label="Well"/>
    <ToolButton tool={:dune(@size)} label="Dune"/>
    <select
      aria-label="Dune size"
      value={@size}
      on.change={
        @size = value
        workshop.pick_up(:dune(value))
      }
    >
      for choice in 1..=max_dune_size { <option value={choice}>"{choice}"</option> }
    </select>
    <ToolButton tool={:sweep} label="Sweep"/>
  </div>
}

view ToolButton(tool: Tool, label: Str) {
  <button aria-pressed={workshop.tool == tool} on.click={workshop.pick_up(tool)}>{label}</button>
}

view Fields() {
  <label>
    "Title"
    // Each return to the field starts a new edit. A field that's removed would hear no blur.
    <input
      value={workshop.draft.title}
      on.focus={workshop.end_typing()}
      on.input={workshop.rename(value)}
    />
  </label>
  <div class="counts">
    for wind in Wind.all {
      <Count
        label={wind.name}
        name="Winds to the {wind.name}"
        least={0}
        most={max_of_each_wind}
        count={workshop.draft.bag.count(wind)}
        on.change={workshop.set_winds(wind, value)}
      />
    }
    <Count
      label="water"
      name="Waterskins"
      least={1}
      most={max_skins}
      count={workshop.draft.skins}
      on.change={workshop.set_skins(value)}
    />
  </div>
}

view Count(label: Str, name: Str, least: Int, most: Int, count: Size, on.change: Size) {
  <label>
    {label}
    <select aria-label={name} value={count} on.change={on.change(value)}>
      for choice in least..=most { <option value={choice}>"{choice}"</option> }
    </select>
  </label>
}
