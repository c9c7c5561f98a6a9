// The way from one verse to the next.
import icons { Icon }
import widgets/dialog

import ./game
import ./hand
import ./portraits { Portrait }
import ./shelf { is_friends }
import ./tune { join_syllables }
import ./verses { Verse, green, verses }

pub var is_at_shelf = false

pub fn open_shelf() {
  game.end_applause()
  @is_at_shelf = true
}

pub fn close_shelf() { @is_at_shelf = false }

pub fn go_to(id: Str) {
  close_shelf()
  hand.put_down()
  game.open(id)
}

task leave_removed_verse {
  run while game.is_adrift

  hand.put_down()
  game.open(verses[0].id)
}

pub view VerseList() {
  <nav aria-label="Verses">
    for index, verse in verses key index {
      <button
        class="plain lantern"
        class.sung={game.progress.is_sung(verse)}
        aria-label="Verse {index + 1}"
        aria-current={verse.id == game.verse.id}
        data-tip={lantern_tip(index, verse)}
        disabled={not game.progress.is_unlocked(index)}
        on.click={go_to(verse.id)}
      >
        "{index + 1}"
        if game.progress.has_star(verse) { <span class="star">"★"</span> }
      </button>
    }
    <button
      class="plain lantern green"
      aria-current={game.is_on_green}
      data-tip="Build freely, for a tune of your own"
      on.click={go_to(green.id)}
    >
      "The Green"
    </button>
  </nav>
}

fn lantern_tip(index: Int, verse: Verse) -> Text {
  if not game.progress.is_unlocked(index) { return "Sing verse {index} whole to open this one" }
  "{verse.title}, {verse.tune.size} notes"
}

// What to do once there are no gaps.
pub view Onward() {
  <section class="onward">
    if game.progress.is_sung(game.verse) {
      <p>{thrift_text()}</p>
      <NextButton/>
    } else {
      <p>
        "Every note has a singer. Press " <b>"Sing"</b> ", and hear it through to finish the verse."
      </p>
    }
  </section>
}

fn thrift_text() -> Text {
  laid = "You’ve laid {game.village.lanes_laid().with_noun("square", "squares")} of lane."
  if game.progress.has_star(game.verse) { return "{laid} This verse has its star for thrift." }
  "{laid} Sing it with {game.verse.par()} or fewer to earn a star."
}

view NextButton() {
  if is_friends(game.verse.id) {
    <button class="primary" on.click={open_shelf()}>
      "To the shelf"<Icon name={icons.arrow_right}/>
    </button>
  } else {
    <NextVerseButton/>
  }
}

view NextVerseButton() {
  index = verses.find_where(verse => verse.id == game.verse.id) else return
  next: read Verse? = verses.get(index + 1)

  <button class="primary" on.click={go_to(next?.id else green.id)}>
    if next is some(verse) {
      "Next verse: {verse.tune.size} notes"
    } else {
      "Write your own on the green"
    }
    <Icon name={icons.arrow_right}/>
  </button>
}

pub view Applause() {
  <dialog.Dialog class="applause" aria-label="Verse complete" on.close={game.end_applause()}>
    <div class="chorus">
      for at, singer in game.song.choir.members key singer {
        if not game.song.chain.has(singer) { continue }
        <span style.animation-delay="{at * 110}ms">
          <Portrait singer={singer} is_singing={true}/>
        </span>
      }
    </div>
    <h2>"{game.verse.title}, sung whole"</h2>
    <blockquote>{join_syllables(game.verse.tune)}</blockquote>
    <p>{thrift_text()}</p>
    <footer>
      <NextButton/>
      <button on.click={game.end_applause()}>"Stay here"</button>
    </footer>
  </dialog.Dialog>
}
