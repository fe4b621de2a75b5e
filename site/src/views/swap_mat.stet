// The two piles that an offer is picked from, and the button that makes it or asks a price.
import ../art/catalog
import ../art/packet_art { PacketArt }
import ../art/sticker_card { StickerCard, Thumbnail }
import ../draft { Side, is_full }
import ../game
import ../rules/calendar { minutes_a_turn }
import ../rules/haggling { max_bundle }
import ../rules/pile { Pile }
import ../rules/stickers { Hand, Sticker, sticker_count }
import ./presses { press_guard }
import ./warnings { PeelWarning, WithdrawalWarning }
import ./words

pub view SwapMat() {
  name = draft.partner.label

  <div class="mat">
    <PileView
      side={:give}
      pile={draft.your_pile}
      owner={game.term.yours()}
      need_label="{name} needs"
      got_label="{name} has got"
    >
      <SealedPackets/>
    </PileView>
    <PileView
      side={:get}
      pile={draft.their_pile}
      owner={draft.theirs}
      need_label="You need"
      got_label="You've got (good as decoys)"
    >
      ""
    </PileView>
  </div>
  <OfferBar/>
}

view PileView(
  side: Side,
  pile: Pile,
  owner: Hand,
  need_label: Str,
  got_label: Str,
  children: view(),
) {
  <div class="pile pile-{side.name}">
    <h3>"You {side.name} " <small>"{draft.chosen(side).size()} of {max_bundle}"</small></h3>
    <h4>{need_label}</h4>
    <div class="tiles need">
      for sticker in pile.need {
        is_spare = owner.spares_of(sticker) > 0
        <Tile side={side} sticker={sticker}>
          <StickerCard sticker={sticker}/>
          if side == :get {
            <span class="where" class.spare={is_spare}>
              if is_spare { "spare" } else { "in album" }
            </span>
          }
        </Tile>
      }
      if pile.need.is_empty() { <p class="muted">"None to swap just now."</p> }
    </div>
    if not pile.got.is_empty() {
      <h4>{got_label}</h4>
      <div class="tiles got">
        for sticker in pile.got {
          <Tile side={side} sticker={sticker} data-tip={catalog.name(sticker)}>
            <Thumbnail sticker={sticker}/>
            <span class="tile-name">{catalog.name(sticker)}</span>
          </Tile>
        }
      </div>
    }
    children()
  </div>
}

view Tile(side: Side, sticker: Sticker, children: view(), ...button) {
  is_chosen = draft.chosen(side).stickers.has(sticker)
  verb = if side == :give { "Give" } else { "Ask for" }
  is_marked = side == :get and game.term.would_help_at_fence(sticker)

  <div class="pick">
    <button
      class="plain tile"
      aria-label="{verb} {catalog.name(sticker)}"
      aria-description={if is_marked { "A spare of this would do for the fence" } else { none }}
      aria-pressed={is_chosen}
      disabled={not is_chosen and is_full(side)}
      on.click={draft.toggle(side, sticker)}
      ...
    >
      children()
    </button>
    if side == :give { <Copies sticker={sticker}/> }
    if is_marked { <span class="where for-fence">"for fence"</span> }
  </div>
}

// How many copies of this sticker you're giving. The buttons keep the focus when they reach a
// limit, and Tab passes over them until the tile is picked.
view Copies(sticker: Sticker) {
  name = catalog.name(sticker)
  picked = draft.offer.gives.copies_of(sticker)
  spares = game.term.yours().spares_of(sticker)
  tab_index = if picked == 0 { -1 } else { 0 }

  <span class="where" class.spare={spares > 0}>{spares.with_noun("spare", "spares")}</span>
  <div class="copies" class.picked={picked > 0}>
    <button
      class="plain"
      aria-label="Take back one {name}"
      aria-disabled={picked == 0}
      tabindex={tab_index}
      on.click={draft.take_back_copy(sticker)}
    >
      "−"
    </button>
    <output aria-label="{name} picked">{picked}</output>
    <button
      class="plain"
      aria-label="Add one {name}"
      aria-disabled={not draft.can_add_copy(sticker)}
      tabindex={tab_index}
      on.click={draft.add_copy(sticker)}
    >
      "+"
    </button>
  </div>
}

view SealedPackets() {
  shown = min(game.term.yours().packets, max_bundle)

  if shown == 0 { return }
  <h4>"Sealed packets"</h4>
  <div class="tiles got">
    for packet in 0..shown {
      chosen = draft.offer.gives.packets
      is_chosen = packet < chosen
      <button
        class="plain tile sealed"
        aria-label="Give sealed packet {packet + 1}"
        aria-pressed={is_chosen}
        disabled={not is_chosen and is_full(:give)}
        on.click={draft.set_packets(if is_chosen { chosen - 1 } else { chosen + 1 })}
      >
        <PacketArt/>
      </button>
    }
  </div>
}

view OfferBar() {
  live press = press_guard()
  is_asking = draft.move is :ask_price(_, _)

  <div class="offer-bar">
    <div>
      <p class="summary">{summary()}</p>
      <PeelWarning gives={draft.offer.gives}/>
      <WithdrawalWarning/>
    </div>
    <button
      class="primary"
      class.asking={is_asking}
      disabled={not game.can_play(draft.move)}
      on.click={if @press.counts() { send() }}
    >
      if is_asking { "Ask their price " } else { "Offer " }
      <small>
        if draft.move is :accept(_) { "free" } else { "{minutes_a_turn} min" }
      </small>
    </button>
  </div>
}

fn send() {
  draft.send()
  Window.scroll_into_view("speech")  // On a small screen, the answer may be out of sight.
}

fn summary() -> Text {
  (gives, gets) = (draft.offer.gives, draft.offer.gets)
  if game.term.objection_to(draft.move) == :no_time {
    return "There's no time for another offer today."
  }

  if gives.size() == 0 and game.term.proposal(draft.partner) is not none {
    return "Shake on it, or make your own offer."
  }

  if gives.size() == 0
      and game.term.yours().missing().size == sticker_count
      and game.term.yours().packets > 0 {
    return "Rip your packets open to get started, or swap one sealed."
  }

  if gives.size() == 0 and gets.size() == 0 { return "Pick something from each side." }
  if gives.size() == 0 {
    return "Now pick what you'd give for {words.contents(gets)}."
  }

  if gets.size() == 0 { return "Now pick what you want for {words.contents(gives)}." }
  "You give {words.contents(gives)} for {words.contents(gets)}."
}
