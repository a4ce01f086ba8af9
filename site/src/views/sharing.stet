// Copies a crossing's link, or shows it if the browser won't copy it.
import browser
import icons { Icon }
import ../rules/link
import ../rules/made { Made }
import ../state/copying { Copier }

// Any children are more buttons for the same row.
pub view Sharing(made: Made, children: view()) {
  // This is none until the player has asked for the link.
  var was_copied: Bool? = none
  var origin = window.origin
  live address = "{@origin}/#{link.write(made.title, made.crossing)}"

  <div class="row" role="group" aria-label={made.title}>
    <button class="ghost small" on.click={@was_copied = (await Copier.put(@address)) is :copied}>
      <Icon name={icons.link}/>"Copy link"
    </button>
    children()
  </div>
  <p role="status">
    if @was_copied == true { "The link is copied." }
    if @was_copied == false { "This browser wouldn't copy the link, so here it is." }
  </p>
  if @was_copied == false {
    <textarea
      aria-label="Link"
      readonly
      autofocus
      value={@address}
      on.mount={element.select()}
    ></textarea>
  }
}
