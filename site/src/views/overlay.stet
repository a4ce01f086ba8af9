import icons { Icon }
import widgets/dialog { Dialog }

// A dialog with a title, and a button that closes it.
pub view Overlay(title: Str, children: view(), on.close) {
  <Dialog class="overlay" aria-label={title} on.close={on.close()}>
    <div class="stack">
      <div class="row">
        <h2>{title}</h2>
        <button class="ghost icon end" aria-label="Close" on.click={on.close()}>
          <Icon name={icons.x}/>
        </button>
      </div>
      children()
    </div>
  </Dialog>
}
