// The term that's being played, which is worked out from the moves that are saved.
import ./celebration
import ./rules/calendar
import ./rules/packets { TermNumber }
import ./rules/term as rules { Move }
import ./saving

pub live is_started = saving.shown.number is not none
pub live number: TermNumber = saving.shown.number else 1
pub live term = rules.replay(@number, saving.shown.moves, has_fence: saving.shown.has_fence)

// This changes whenever what you'd picked or were looking at no longer applies. That's when a day
// or a term is left behind, in any tab, or when unsaved moves are dropped.
pub live fresh_start = (saving.shown.number, @term.day, @term.is_over, saving.times_dropped)

fn save_moves(moves: [Move]) -> Bool {
  var next = copy saving.shown
  next.moves.extend(moves)
  saving.save(next, saving.shown)
}

// This is for the cover, so it never replaces a term.
pub fn start(number: TermNumber) {
  seen = copy saving.shown
  if seen.number is none { _ = saving.save(saving.new_term(number), seen) }
}

pub fn can_play(move: Move) -> Bool { @term.objection_to(move) is none }

// Returns false, and does nothing, if the move isn't legal or this tab is out of date.
pub fn play(move: Move) -> Bool {
  if not can_play(move) { return false }
  earlier = copy @term.scoreboard
  if not save_moves([move]) { return false }
  celebration.announce_new_pages(@term.scoreboard, earlier)
  true
}

// Rings every bell that's left. Any beyond the last one are skipped when the term is replayed.
pub fn skip_to_last_day() {
  _ = save_moves(List.filled(calendar.term_days, Move.ring_bell))
}
