// Your sealed packets, and what comes out when you rip one open.
import widgets/dialog
import ../art/catalog
import ../art/packet_art { PacketArt }
import ../art/sticker_card { StickerCard }
import ../draft
import ../game
import ../rules/stickers { Sticker }
import ./presses { press_guard }
import ./warnings { EndingWarning }

data Find { sticker: Sticker, is_new: Bool }

// What was in the packet that's just been opened, for as long as it's on show.
var finds: List<Find>? = none

task put_away_on_fresh_start {
  restart on game.fresh_start

  @finds = none
}

fn rip_open() {
  had = copy game.term.yours()
  if not game.play(:open_packet) { return }
  draft.tidy()
  id = game.term.playground.opened.last() else panic("a packet has just been opened")
  found = game.term.playground.run.packet(id)

  // If the same sticker comes twice, only the first is new.
  @finds = List.filled_by(found.size, i => Find {
    sticker: found[i],
    is_new: not had.has(found[i]) and not found[..i].has(found[i]),
  })
}

pub view Bag() {
  live press = press_guard()
  sealed = game.term.yours().packets

  <div class="errand bag" class.beckons={sealed > 0 and game.term.playground.opened_by(:you) == 0}>
    <span class="errand-art" class.none-left={sealed == 0}><PacketArt/></span>
    <p>{sealed.with_noun("sealed packet", "sealed packets")}</p>
    <button disabled={not game.can_play(:open_packet)} on.click={if @press.counts() { rip_open() }}>
      "Rip one open"
    </button>
    <EndingWarning move={:open_packet}/>
  </div>
}

pub view OpenedPacket() {
  live press = press_guard()
  shown = @finds else return
  new_count = shown.count(find => find.is_new)
  sealed = game.term.yours().packets

  <dialog.Dialog class="opened" aria-label="Opened packet" on.close={@finds = none}>
    <div class="packet" key={game.term.playground.opened_by(:you)}>
      <h2>
        if new_count == 0 { "Got, got, got, got… got." } else { "{new_count} new!" }
      </h2>
      <div class="wrapper"><span><PacketArt/></span><span><PacketArt/></span></div>
      <ul>
        for i, find in shown key i { <FindCard find={find}/> }
      </ul>
    </div>
    <footer>
      if sealed > 0 {
        <div class="another">
          <EndingWarning move={:open_packet}/>
          <button on.click={if @press.counts() { rip_open() }}>
            "Rip another ({sealed} left)"
          </button>
        </div>
      }
      <button class="primary" autofocus on.click={@finds = none}>"Done"</button>
    </footer>
  </dialog.Dialog>
}

view FindCard(find: Find) {
  <li class="find" class.is-new={find.is_new}>
    <StickerCard sticker={find.sticker}/>
    <strong>
      if find.is_new { "Need!" } else { "Got" }
    </strong>
    <small>{catalog.creature(find.sticker).fact}</small>
  </li>
}
