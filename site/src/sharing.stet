// Sends the green to a friend as a link, whole or as a verse to solve, and opens such links.
import browser
import icons { Icon }
import router
import widgets/dialog
import widgets/toasts

import ./game
import ./journey
import ./postcard { pack, unpack }
import ./puzzle { Puzzle, receive, send }
import ./rescue { shelve_and_watch }
import ./snapshot { Snapshot }
import ./turns { in_turn }
import ./verses { green }

const green_mark = "green-"
const verse_mark = "verse-"

// A link that the browser wouldn't put on the clipboard.
data Uncopied { link: Text, purpose: Text }

var uncopied: Uncopied? = none

action copy_link(fragment: Text, subject: Text, purpose: Text) {
  skip if running

  (page_address, _) = window.location.href.cut('#')
  link = "{page_address}#{fragment}"
  if await Clipboard.write(link) {
    toasts.show("A link to {subject} is on the clipboard.", kind: :success)
  } else {
    @uncopied = Uncopied { link, purpose }
  }
}

fn share() {
  copy_link(
    "{green_mark}{pack(game.progress.snapshot(green))}",
    "your green and its tune",
    "share your green",
  )
}

pub fn send_verse() {
  copy_link("{verse_mark}{send(game.progress.snapshot(green))}", "your verse", "send your verse")
}

pub view ShareButton() {
  <button class="ghost" on.click={share()}><Icon name={icons.link}/>"Share"</button>
}

pub view LinkToCopy() {
  offered = @uncopied else return

  <dialog.Dialog aria-label="Share" on.close={@uncopied = none}>
    <label>"Copy this link to {offered.purpose}" <input readonly value={offered.link}/></label>
    <footer><button on.click={@uncopied = none}>"Done"</button></footer>
  </dialog.Dialog>
}

// Draws nothing, and opens the link that the page was sent to.
pub view LinkOpener() {
  task open_link {
    restart on router.fragment()

    fragment = router.fragment()
    if fragment.strip_prefix(green_mark) is some(code) {
      await open_green(code)
    } else {
      open_verse(fragment.strip_prefix(verse_mark) else return)
    }

    await until not deliver.running

    // Otherwise a reload would offer the same green again. Even a "?" left in the address would
    // make the browser load the next link afresh, which drops every history.
    router.replace(Href.on_this_site(window.location.pathname) else "/")
  }
}

fn open_green(code: Str) {
  shared = unpack(code) else {
    toasts.show("That link is damaged, so its village can’t be opened.", kind: :error)
    return
  }

  if game.progress.has_own_green() and not game.progress.snapshot(green).is_like(shared) {
    detail = "It will take the place of your own green and its tune. Undo brings your own back, until a reload."
    if not await dialog.confirm("Open the shared village?", detail: detail, accept: "Open it") {
      return
    }
  }

  deliver(:green(shared))
}

fn open_verse(code: Str) {
  sent = receive(code) else {
    toasts.show("That link is damaged, so its verse can’t be opened.", kind: :error)
    return
  }

  deliver(:verse(sent))
}

type Delivery = green(Snapshot) | verse(Puzzle)

// This is an action so that a link which is waiting for its turn isn't stopped by the next one.
action deliver(delivery: Delivery) {
  overlap if running

  await in_turn(() => match delivery {
    :green(shared) => {
      game.adopt(shared)
      journey.go_to(green.id)
    }
    :verse(sent) => if shelve_and_watch(sent, game.verse.id) is some(id) { journey.go_to(id) }
  })
}
