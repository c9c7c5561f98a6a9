// Sends the green to a friend as a link, and opens such links.
import browser
import icons { Icon }
import router
import widgets/dialog
import widgets/toasts

import ./game
import ./journey
import ./postcard { unpack }
import ./verses { green }

const link_mark = "green-"

pub view ShareButton() {
  var link_to_copy: Text? = none

  action share() {
    skip if running

    (page_address, _) = window.location.href.cut('#')
    link = "{page_address}#{link_mark}{game.progress.postcard().pack()}"
    if await Clipboard.write(link) {
      toasts.show("A link to your green and its tune is on the clipboard.", kind: :success)
    } else {
      @link_to_copy = link
    }
  }

  <button class="ghost" on.click={share()}><Icon name={icons.link}/>"Share"</button>
  if @link_to_copy is some(link) {
    <dialog.Dialog aria-label="Share" on.close={@link_to_copy = none}>
      <label>"Copy this link to share your green" <input readonly value={link}/></label>
      <footer><button on.click={@link_to_copy = none}>"Done"</button></footer>
    </dialog.Dialog>
  }
}

// Draws nothing, and opens the link that the page was sent to.
pub view LinkOpener() {
  task open_link {
    restart on router.fragment()

    fragment = router.fragment()
    code = fragment.strip_prefix(link_mark) else return
    await open_postcard(code)

    // Otherwise a reload would offer the same green again. Even a "?" left in the address would
    // make the browser load the next link afresh, which drops every history.
    router.replace(Href.on_this_site(window.location.pathname) else "/")
  }
}

fn open_postcard(code: Str) {
  card = unpack(code) else {
    toasts.show("That link is damaged, so its village can’t be opened.", kind: :error)
    return
  }

  if game.progress.has_own_green() and not game.progress.snapshot(green).is_like(card.snapshot()) {
    detail = "It will take the place of your own green and its tune. Undo brings your own back, until a reload."
    if not await dialog.confirm("Open the shared village?", detail: detail, accept: "Open it") {
      return
    }
  }

  game.adopt(card)
  journey.go_to(green.id)
}
