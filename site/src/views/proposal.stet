// The deal that a classmate has put to you, or the line that says it has lapsed.
import ../draft
import ../game
import ../rules/lapses
import ../rules/term { Offer }
import ./exchange { Exchange }
import ./presses { press_guard }
import ./warnings { DuplicateWarning, EndingWarning, PeelWarning }
import ./words

pub view Proposal() {
  if lapses.has_lapsed(game.term, draft.partner) {
    <p class="lapsed">"{draft.partner.label}'s offer has lapsed."</p>
  }

  offer = game.term.proposal(draft.partner) else return
  title = words.proposal_title(draft.partner, game.term.remark(draft.partner))

  <div class="proposal">
    <Exchange gives={offer.gives} gets={offer.gets}/>
    <div class="terms">
      <p>
        <strong>"{title}: "</strong>
        "you give {words.contents(offer.gives)} for {words.contents(offer.gets)}."
      </p>
      <DuplicateWarning gets={offer.gets}/>
      <PeelWarning gives={offer.gives}/>
      <EndingWarning move={:accept(offer)}/>
    </div>
    <ShakeButton offer={offer}/>
  </div>
}

view ShakeButton(offer: Offer) {
  live press = press_guard()

  <button on.click={if @press.counts() { draft.accept(offer) }}>
    "Shake on it"
  </button>
}
