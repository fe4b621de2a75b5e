// Whose proposals have lapsed, and whose a move would end.
import ./classmates { Classmate }
import ./packets { PrintRun }
import ./term { Move, Term }

// They've put a deal to you today, which one of you can't go through with just now.
pub fn has_lapsed(term: Term, who: Classmate) -> Bool {
  term.remark(who).deal() is not none and term.proposal(who) is none
}

// Whose proposals would lapse if you made this move, in the yard's order. One that you shake on is
// taken, and doesn't lapse.
pub fn proposals_ended_by(term: Term, move: Move) -> List<Classmate> {
  spec is_legal = term.objection_to(move) is none

  // No warning depends on what's inside a sealed packet.
  claim if move != :ring_bell { PrintRun.packet never called }
  claim never uses PrintRun.rarity

  // A trade or a handshake names just the other proposals that it ends.
  claim if is_legal and move is :trade_at_fence(_) | :accept(_) {
    every who: Classmate {
      result.has(who)
        == (ends_proposal(term, move, who)
          and not (move is :accept(offer) and offer.partner == who))
    }
  }

  // A rip names those who want more packets than you'd have left, and their proposals do end.
  claim if is_legal and move == :open_packet {
    every who: Classmate {
      result.has(who)
          == (term.proposal(who) is some(offer) and offer.gives.packets > term.yours().packets - 1)
        and (not result.has(who) or ends_proposal(term, move, who))
    }
  }

  claim is_legal or result.is_empty()

  if term.objection_to(move) is not none { return [] }

  // A packet that finishes a page can also end a proposal, but to say so would give it away.
  if move == :open_packet {
    sealed = term.yours().packets
    return Classmate.all.filter(
      who => term.proposal(who) is some(it) and it.gives.packets == sealed
    )
  }

  later = after(term, move)
  Classmate.all.filter(who => term.proposal(who) is not none and has_lapsed(later, who))
}

fn after(term: Term, move: Move) -> Term {
  var later = copy term
  later.play(move) catch _ {}
  later
}

spec fn ends_proposal(term: Term, move: Move, who: Classmate) -> Bool {
  term.proposal(who) is not none and after(term, move).proposal(who) is none
}
