// Your album, with a space for every sticker.
import ../art/catalog
import ../art/portrait { Portrait }
import ../art/sticker_card { CreatureArt, StickerCard }
import ../draft
import ../game
import ../rules/calendar
import ../rules/classmates { Classmate }
import ../rules/fence
import ../rules/pile
import ../rules/stickers { Page, Sticker, page_size, sticker_count }
import ./words

pub view Album() {
  missing = game.term.yours().missing().size

  <section class="album" aria-label="Your album">
    <header>
      <h2>"Your album"</h2>
      <p class="album-count">
        match missing {
          0 => "Complete!"
          1 if not game.term.is_over => "Just the last sticker to go!"
          else => "{sticker_count - missing} of {sticker_count}"
        }
      </p>
    </header>
    for page in stickers.all_pages { <AlbumPage page={page}/> }
  </section>
}

view AlbumPage(page: Page) {
  hand = game.term.yours()
  finished_on = game.term.scoreboard.day_finished(:you, page)

  <div class="album-page theme-{page}" class.finished={finished_on is not none}>
    <h3>{catalog.page_title(page)}</h3>
    if game.term.has_fence {
      is_today = not game.term.is_over and page == fence.page_wanted(game.term.day)
      <p class="weekday" class.wanted={is_today}>"{fence.weekday_for(page)}s"</p>
    }
    <p class="page-status">
      if finished_on is some(day) {
        "★ {calendar.page_points(day)} points"
      } else {
        "{page_size - hand.filled_on(page)} to go"
      }
    </p>
    <ul>
      for sticker in stickers.stickers_on(page) {
        <li>
          if hand.has(sticker) { <Stuck sticker={sticker}/> } else { <Space sticker={sticker}/> }
        </li>
      }
    </ul>
  </div>
}

view Stuck(sticker: Sticker) {
  spares = game.term.yours().spares_of(sticker)

  <div class="stuck" tabindex="0" data-tip={catalog.creature(sticker).fact}>
    <StickerCard sticker={sticker}/>
    if spares > 0 {
      <span class="spare-count" title={spares.with_noun("spare", "spares")}>"+{spares}"</span>
    }
  </div>
}

view Space(sticker: Sticker) {
  holders = if game.term.is_over { [] } else { pile.holders(game.term.playground, sticker) }
  with_spare =
    holders.filter(who => game.term.playground.hand(:classmate(who)).spares_of(sticker) > 0)

  <button
    class="plain space"
    aria-label="Find {catalog.name(sticker)}"
    aria-disabled={holders.is_empty()}
    data-tip={whereabouts(holders, with_spare)}
    on.click={seek(sticker)}
  >
    <span class="shadow"><CreatureArt sticker={sticker}/></span>
    <span class="space-name">{catalog.name(sticker)}</span>
    <span class="holders">
      for who in with_spare { <span><Portrait who={who} mood={:calm}/></span> }
    </span>
  </button>
}

fn seek(sticker: Sticker) {
  if game.term.is_over { return }
  draft.seek(sticker)
  if draft.offer.gets.stickers.has(sticker) { Window.scroll_into_view("playground") }
}

fn whereabouts(holders: [Classmate], with_spare: [Classmate]) -> Text {
  if game.term.is_over { return "This one got away" }
  if not with_spare.is_empty() { return "Spare with {words.names(with_spare)}" }
  if not holders.is_empty() { return "No spares, but you could try {words.names(holders)}" }
  "Nobody has one to swap"
}
