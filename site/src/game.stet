// The term that's being played, which is worked out from the moves that are saved.
import widgets/dialog
import widgets/toasts
import ./art/catalog
import ./rules/calendar
import ./rules/packets { TermNumber }
import ./rules/stickers { Page }
import ./rules/term as rules { Move }
import ./saving { Saved }

pub live is_started = saving.shown.number is not none
pub live number: TermNumber = saving.shown.number else 1
pub live term = rules.replay(@number, saving.shown.moves, has_fence: saving.shown.has_fence)

// This changes whenever what you'd picked or were looking at no longer applies. That's when a day
// or a term is left behind, in any tab, or when unsaved moves are dropped.
pub live fresh_start = (saving.shown.number, @term.day, @term.is_over, saving.times_dropped)

fn save_moves(moves: [Move]) -> Bool {
  var next = copy saving.shown
  next.moves.extend(moves)
  saving.save(next, saving.shown)
}

// This is for the cover, so it never replaces a term.
pub fn start(number: TermNumber) {
  seen = copy saving.shown
  if seen.number is none { _ = saving.save(saving.new_term(number), seen) }
}

action replace_if_sure(next: Saved, question: Text, loss: Text, accept: Text, decline: Text) {
  skip if running

  seen = copy saving.shown
  is_sure = await dialog.confirm(
    question,
    detail: loss,
    accept: accept,
    decline: decline,
    is_destructive: true,
  )
  if is_sure { _ = saving.save(next, seen) }
}

pub fn give_up() {
  loss = "Your album and your points will be lost."
  replace_if_sure(Saved {}, "Give up this term?", loss, "Give up", "Keep playing")
}

fn replace_results(next: Saved, question: Text, accept: Text) {
  replace_if_sure(next, question, "These results will be lost.", accept, "Keep my results")
}

pub fn leave() {
  replace_results(Saved {}, "Play a new term?", "Choose a term")
}

pub fn try_again() {
  replace_results(saving.new_term(@number), "Try this term again?", "Start again")
}

pub fn can_play(move: Move) -> Bool { @term.objection_to(move) is none }

// Returns false, and does nothing, if the move isn't legal or this tab is out of date.
pub fn play(move: Move) -> Bool {
  if not can_play(move) { return false }
  unfinished = stickers.all_pages.filter(page => not @term.yours().has_finished(page))
  if not save_moves([move]) { return false }
  for page in unfinished { celebrate_if_finished(page) }
  true
}

// Rings every bell that's left. Any beyond the last one are skipped when the term is replayed.
pub fn skip_to_last_day() {
  _ = save_moves(List.filled(calendar.term_days, Move.ring_bell))
}

fn celebrate_if_finished(page: Page) {
  day = @term.scoreboard.day_finished(:you, page) else return
  points = calendar.page_points(day)
  toasts.show("You finished {catalog.page_title(page)}, for {points} points!", kind: :success)
}
