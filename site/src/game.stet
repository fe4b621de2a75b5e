// The term that's being played. The browser saves only its number and your moves.
import json { Json }
import storage
import widgets/toasts
import ./art/catalog
import ./rules/calendar
import ./rules/packets { TermNumber }
import ./rules/stickers { Page }
import ./rules/term as rules { Move }

data Saved { number: TermNumber? = none, moves: List<Move> = [] }
Saved is Json

live saved = storage.slot("last-sticker", Saved {})

pub live is_started = @saved.value.number is not none
pub live number: TermNumber = @saved.value.number else 1
pub live term = rules.replay(@number, @saved.value.moves)

pub fn start(number: TermNumber) { @saved.set(Saved { number }) }

pub fn leave() { @saved.set(Saved {}) }

pub fn can_play(move: Move) -> Bool { @term.objection_to(move) is none }

// Returns false, and does nothing, if the move isn't legal.
pub fn play(move: Move) -> Bool {
  if not can_play(move) { return false }
  unfinished = stickers.all_pages.filter(page => not @term.yours().has_finished(page))
  @saved.change(it => it.moves.push(move))
  for page in unfinished { celebrate_if_finished(page) }
  true
}

// Rings every bell that's left. Any beyond the last one are skipped when the term is replayed.
pub fn skip_to_last_day() {
  @saved.change(it => it.moves.extend(List.filled(calendar.term_days, Move.ring_bell)))
}

fn celebrate_if_finished(page: Page) {
  day = @term.scoreboard.day_finished(:you, page) else return
  points = calendar.page_points(day)
  toasts.show("You finished {catalog.page_title(page)}, for {points} points!", kind: :success)
}
