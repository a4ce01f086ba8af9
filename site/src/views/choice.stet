// One crossing's button in the list, which opens it.
import ../rules/tale { TaleId }
import ../state/open_crossing
import ../state/tales
import ../state/workshop
import ./stars { Stars }

pub view Choice(id: TaleId, title: Str, caption: Str, stars: Int?, used: Int?, on.choose) {
  live is_open = id == open_crossing.tale.id

  // Another tab may just have removed it.
  fn choose() {
    if tales.find(id) is some(chosen) { open_crossing.choose(chosen) }
    workshop.leave()
    on.choose()
  }

  <button
    class="plain"
    aria-current={if @is_open { "true" }}
    autofocus={@is_open}
    on.click={choose()}
  >
    <small>{caption}</small>
    if stars is some(count) { <Stars count={count}/> }
    <strong>{title}</strong>
    if used is some(winds) {
      <span class="used">"{winds.with_noun("wind", "winds")} used"</span>
    }
  </button>
}
