// The shelf of friends' verses, as the player sees it.
import icons { Icon }
import widgets/dialog

import ./game
import ./journey
import ./shelf { is_friends, shelf_size }
import ./verses { Verse }

action remove(id: Text, title: Text) {
  skip if running

  detail = "Its village, record and history go with it, and Undo won’t bring them back."
  if await dialog.confirm(
    "Remove “{title}”?",
    detail: detail,
    accept: "Remove it",
    is_destructive: true,
  ) {
    game.remove(id)
  }
}

pub view ShelfButton() {
  <button
    class="ghost to-shelf"
    aria-current={is_friends(game.verse.id)}
    on.click={journey.open_shelf()}
  >
    <Icon name={icons.library_big}/><span>"Friends' verses"</span>
  </button>
}

pub view ShelfDialog() {
  <dialog.Dialog class="shelf" aria-labelledby="shelf-title" on.close={journey.close_shelf()}>
    <h2 id="shelf-title" tabindex="-1" autofocus>"Friends' verses"</h2>
    if game.friends_verses.is_empty() {
      <p>
        "There are none yet. When you open a friend’s link, their verse is kept here. To set one yourself, build and compose on "
        <b>"The Green"</b>
        " until there are no gaps. Then open "
        <b>"Set"</b>
        ", and press "
        <b>"Send as a verse"</b> "."
      </p>
    } else {
      <p>"{game.friends_verses.size} of {shelf_size} places taken, oldest first."</p>
      <ol tabindex="-1">
        for at, verse in game.friends_verses key verse.id {
          <ShelfRow number={at + 1} verse={verse}/>
        }
      </ol>
    }
    <footer><button on.click={journey.close_shelf()}>"Back to the village"</button></footer>
  </dialog.Dialog>
}

// Titles can be alike, so the number tells the rows apart.
view ShelfRow(number: Int, verse: Verse) {
  live standing = if game.progress.has_star(verse) {
    "sung, with a star"
  } else if game.progress.is_sung(verse) {
    "sung"
  } else {
    "not yet sung"
  }

  <li>
    <button
      class="plain entry"
      aria-label="Open {number}. {verse.title}"
      aria-description="{verse.tune.size} notes, {@standing}"
      aria-current={verse.id == game.verse.id}
      on.click={journey.go_to(verse.id)}
    >
      <span class="place" class.sung={game.progress.is_sung(verse)}>
        "{number}"
        if game.progress.has_star(verse) { <span class="star">"★"</span> }
      </span>
      <span class="about">
        <b>{verse.title}</b><small>"{verse.tune.size} notes, {@standing}"</small>
      </span>
    </button>
    <button
      class="ghost icon"
      aria-label="Remove {number}. {verse.title}"
      on.click={remove(verse.id, verse.title)}
    >
      <Icon name={icons.trash_2}/>
    </button>
  </li>
}
