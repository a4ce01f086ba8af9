// Opens the crossing that's in the page's address, or says why not.
import router
import ../rules/link { Refusal }
import ../state/open_crossing
import ../state/shelf
import ./overlay { Overlay }

pub view Invitation(on.open) {
  var refusal: Refusal? = none

  task follow_link {
    restart on router.fragment()

    fragment = router.fragment()
    if not link.is_link(fragment) { return }

    // A link acts once, so it isn't left for a reload to find.
    router.replace("/")
    sent = link.read(fragment) catch why {
      @refusal = why
      return
    }

    @refusal = none
    open_crossing.add_and_choose(shelf.find(sent.id()) else sent)
    on.open()
  }

  if @refusal is some(why) {
    <Overlay title="That link won't open" on.close={@refusal = none}>
      <div id="refusal">
        for i, reason in why.reasons() key i { <p>{reason}</p> }
      </div>
    </Overlay>
  }
}
