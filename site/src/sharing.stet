// Links that carry a whole design after their #.
import browser
import router
import widgets/dialog
import widgets/toasts
import ./design { Design }
import ./design_code { decode, encode }
import ./studio

pub action copy_link() {
  skip if running

  link = "{page_address()}#{encode(studio.settled)}"
  if await Clipboard.write(link) {
    toasts.show("Copied a link that opens this kolam.", kind: :success)
  } else {
    toasts.show("This browser wouldn’t copy the link.", kind: :error)
  }
}

fn page_address() -> Text { window.origin + router.url.cut('#').0 }

// The linked design, while the page is asking whether to open it.
var offered: Design? = none

// A link opens at once, unless it would replace someone's work.
task open_link {
  restart on router.fragment()

  @offered = none
  if router.fragment().is_empty() { return }
  linked = decode(router.fragment()) else {
    toasts.show("That link doesn’t hold a whole kolam. It may have been cut short.", kind: :error)
    return drop_link()
  }

  if linked != studio.settled and studio.has_own_work {
    @offered = linked
  } else {
    accept_link(linked)
  }
}

fn accept_link(linked: Design) {
  studio.replace_with(linked)
  drop_link()
}

pub fn decline_link() {
  if @offered is not none { drop_link() }
}

// The code is taken off the address, or a reload would put it back over later work.
fn drop_link() { router.replace("#") }

pub view LinkQuestion() {
  linked = @offered else return

  <dialog.AlertDialog class="confirm" aria-label="Open the linked kolam?" on.close={drop_link()}>
    <h2>"Open the linked kolam?"</h2>
    <p>"It will take the place of the one that you were working on."</p>
    <div class="confirm-buttons">
      <button on.click={drop_link()}>"Keep mine"</button>
      <button class="primary" on.click={accept_link(linked)}>"Open it"</button>
    </div>
  </dialog.AlertDialog>
}
