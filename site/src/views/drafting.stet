// The list's buttons that lead to the workshop.
import ../rules/tale { Tale }
import ../state/open_crossing
import ../state/workshop

pub view Drafting(on.choose) {
  action start(original: Tale?) {
    skip if running

    if await workshop.start(original) { await on.choose() }
  }

  <div class="row">
    if workshop.has_draft {
      <button
        on.click={
          workshop.enter()
          on.choose()
        }
      >
        "Go on with your draft"
      </button>
    }
    <button on.click={start(none)}>"Start a blank draft"</button>
    <button on.click={start(open_crossing.tale)}>"Copy the open crossing"</button>
  </div>
}
