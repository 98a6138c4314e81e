// Shares a song as a link. The song is in the fragment, which a browser sends to no server.
import browser
import router
import widgets/toasts
import ../studio
import ./saved

const marker = "round="

pub action copy_link() {
  overlap if running

  page_address = window.location.href.cut('#').0
  if await Clipboard.write("{page_address}#{marker}{saved.to_code(studio.current)}") {
    toasts.show("The link is copied.", kind: :success)
  } else {
    toasts.show("This browser wouldn't copy the link.", kind: :error)
  }
}

task open_link {
  restart on router.fragment()

  code = router.fragment().strip_prefix(marker) else return
  if saved.from_code(code) is some(shared) {
    studio.open(shared)
  } else {
    toasts.show("That link is damaged, so its round can't be opened.", kind: :error)
  }

  // Otherwise a reload would open the link again, over any changes made since.
  router.replace("?")
}
