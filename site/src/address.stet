// Keeps the sandbox's scene in the page's address, so that it survives a reload and can be shared.
import browser
import router
import widgets/toasts
import ./link
import ./scene { Scene }

pub fn linked_scene() -> Scene? { link.parse(try router.query("row")) }

pub fn is_link_damaged() -> Bool { router.query("row") is not none and linked_scene() is none }

pub fn remember(scene: Scene) { router.replace("?row={link.write(scene)}#sandbox") }

// After Back or Forward, the router scrolls to where the reader was at that step. A change of
// address before then would put her present place in that one's stead.
pub fn wait_for_return() {
  if router.arrival == :back_forward { await next_draw() }
}

// A link to the very address that's on show makes no step for Back to undo. So one that leads to
// the sandbox first has the address name its own section. The router might put that off too long.
pub fn set_off_from(section: Str) {
  if window.location.hash == "#sandbox" {
    window.history.replace_state(window.history.state, "", "#{section}")
  }
}

pub action copy_link(scene: Scene) {
  queue if running

  remember(scene)
  if await Clipboard.write("{window.location.origin}{Window.address()}") {
    toasts.show("The link is copied.", kind: :success)
  } else {
    toasts.show("This browser wouldn’t copy it. The link is in the address bar.", kind: :warning)
  }
}
