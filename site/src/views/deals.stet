// Deals that other people came up with: those put to you, and those made after the bell.
import ../art/packet_art { PacketArt }
import ../art/sticker_card { Thumbnail }
import ../draft
import ../game
import ../rules/fence
import ../rules/lapses
import ../rules/stickers { Bundle }
import ../rules/term { Move, Offer }
import ./presses { press_guard }
import ./words

pub view BundleArt(bundle: Bundle) {
  <span class="bundle">
    for i, sticker in bundle.stickers key i { <Thumbnail sticker={sticker}/> }
    for packet in 0..bundle.packets {
      <span class="sealed" role="img" aria-label="A sealed packet"><PacketArt/></span>
    }
  </span>
}

pub view Exchange(gives: Bundle, gets: Bundle) {
  <span class="exchange" tabindex="0" data-tip="{words.contents(gives)} for {words.contents(gets)}">
    <BundleArt bundle={gives}/>
    <span class="arrow" role="img" aria-label="for">"→"</span>
    <BundleArt bundle={gets}/>
  </span>
}

fn proposal_title() -> Text {
  is_counter = game.term.remark(draft.partner) is :refusal(_, _)
  "{draft.partner.label}'s {if is_counter { "counteroffer" } else { "offer" }}"
}

pub view Proposal() {
  if lapses.has_lapsed(game.term, draft.partner) {
    <p class="lapsed">"{draft.partner.label}'s offer has lapsed."</p>
  }

  offer = game.term.proposal(draft.partner) else return

  <div class="proposal">
    <Exchange gives={offer.gives} gets={offer.gets}/>
    <div class="terms">
      <p>
        <strong>"{proposal_title()}: "</strong>
        "you give {words.contents(offer.gives)} for {words.contents(offer.gets)}."
      </p>
      <DuplicateWarning gets={offer.gets}/>
      <PeelWarning gives={offer.gives}/>
      <EndingWarning move={:accept(offer)}/>
    </div>
    <ShakeButton offer={offer}/>
  </div>
}

view ShakeButton(offer: Offer) {
  live press = press_guard()

  <button on.click={if @press.counts() { draft.accept(offer) }}>
    "Shake on it"
  </button>
}

view DuplicateWarning(gets: Bundle) {
  had = Set.of(gets.stickers).keys().filter(it => game.term.yours().has(it))

  if not had.is_empty() {
    <p class="duplicate-warning">"You already have {words.contents(Bundle { stickers: had })}."</p>
  }
}

pub view PeelWarning(gives: Bundle) {
  peeled = stickers.all_stickers.filter(it => gives.copies_of(it) > game.term.yours().spares_of(it))

  if not peeled.is_empty() {
    <p class="peel-warning">
      "This peels {words.contents(Bundle { stickers: peeled })} out of your album."
    </p>
  }
}

pub view WithdrawalWarning() {
  if game.term.withdraws_proposal(draft.offer) {
    doing = if draft.move is :ask_price(_, _) { "Asking" } else { "Offering this" }
    <p class="withdrawal-warning">"{doing} will withdraw {proposal_title()}."</p>
  }
}

pub view EndingWarning(move: Move) {
  ended = lapses.proposals_ended_by(game.term, move)

  if ended.is_empty() { return }

  whose = words.listed(ended.map(who => "{who.label}'s"))

  <p class="ending-warning">
    "This will end {whose} {if ended.size == 1 { "offer" } else { "offers" }}."
  </p>
}

pub view FenceNews() {
  trade = game.term.fence_trades.first_where(it => it.who != :you and it.day == game.term.day - 1)
    else return
  gives = Bundle { stickers: trade.gives }

  <section class="news fence-news">
    <h2>"At the fence after the bell"</h2>
    <p>
      <span>"{trade.who.label()} gave the infants {words.contents(gives)} for their packet."</span>
      <Exchange gives={gives} gets={fence.their_packet}/>
    </p>
  </section>
}

pub view BusNews() {
  swaps = game.term.swaps.filter(swap => swap.deal.asker != :you and swap.day == game.term.day - 1)

  if swaps.is_empty() { return }
  <section class="news">
    <h2>"Swapped on the bus home"</h2>
    <ul>
      for i, swap in swaps key i {
        <li>
          <span>"{swap.deal.asker.label()} with {swap.deal.partner.label}"</span>
          <Exchange gives={swap.deal.gives} gets={swap.deal.gets}/>
        </li>
      }
    </ul>
  </section>
}
