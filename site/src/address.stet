// Keeps the sandbox's scene in the page's address, so that it survives a reload and can be shared.
import browser
import router
import widgets/toasts
import ./link
import ./scene { Scene }

pub fn linked_scene() -> Scene? { link.parse(try router.query("row")) }

pub fn is_link_damaged() -> Bool { router.query("row") is not none and linked_scene() is none }

pub fn remember(scene: Scene) { router.replace("?row={link.write(scene)}#sandbox") }

pub action copy_link(scene: Scene) {
  queue if running

  remember(scene)
  if await Clipboard.write("{window.location.origin}{Window.address()}") {
    toasts.show("The link is copied.", kind: :success)
  } else {
    toasts.show("This browser wouldn’t copy it. The link is in the address bar.", kind: :warning)
  }
}
