// The red lines that say what a press would cost you. None of them blocks it.
import ../draft
import ../game
import ../rules/lapses
import ../rules/stickers { Bundle }
import ../rules/term { Move }
import ./words

pub view DuplicateWarning(gets: Bundle) {
  had = Set.of(gets.stickers).keys().filter(it => game.term.yours().has(it))

  if not had.is_empty() {
    <p class="duplicate-warning">"You already have {words.contents(Bundle { stickers: had })}."</p>
  }
}

pub view PeelWarning(gives: Bundle) {
  peeled = stickers.all_stickers.filter(it => gives.copies_of(it) > game.term.yours().spares_of(it))

  if not peeled.is_empty() {
    <p class="peel-warning">
      "This peels {words.contents(Bundle { stickers: peeled })} out of your album."
    </p>
  }
}

pub view WithdrawalWarning() {
  if game.term.withdraws_proposal(draft.offer) {
    doing = if draft.move is :ask_price(_, _) { "Asking" } else { "Offering this" }
    title = words.proposal_title(draft.partner, game.term.remark(draft.partner))
    <p class="withdrawal-warning">"{doing} will withdraw {title}."</p>
  }
}

pub view EndingWarning(move: Move) {
  ended = lapses.proposals_ended_by(game.term, move)

  if ended.is_empty() { return }

  whose = words.listed(ended.map(who => "{who.label}'s"))

  <p class="ending-warning">
    "This will end {whose} {if ended.size == 1 { "offer" } else { "offers" }}."
  </p>
}
