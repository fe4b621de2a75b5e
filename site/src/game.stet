// The term that's being played. The browser saves only its number, your moves, and whether it has
// the fence.
import json { Json }
import storage
import widgets/dialog
import widgets/toasts
import ./art/catalog
import ./rules/calendar
import ./rules/packets { TermNumber }
import ./rules/stickers { Page }
import ./rules/term as rules { Move }

// A save from before there was a fence doesn't mention it, and so plays on without one.
data Saved { number: TermNumber? = none, moves: List<Move> = [], has_fence: Bool = false }
Saved is Json

pub spec fn Saved.carries_on(self, earlier: Saved) -> Bool {
  earlier.number is none
    or (@number == earlier.number
      and @has_fence == earlier.has_fence
      and @moves.starts_with(earlier.moves))
}

const key = "last-sticker"

// The game on show. If a save fails, the slot keeps the game and stops following the storage.
live saved = storage.slot(key, Saved {})

// The game that a reload would bring back, as of this tab's last look.
var stored = read_stored()

// How often this tab has dropped moves that it couldn't save.
var setbacks = 0

pub live is_started = @saved.value.number is not none
pub live number: TermNumber = @saved.value.number else 1
pub live term = rules.replay(@number, @saved.value.moves, has_fence: @saved.value.has_fence)

// If there's no room to save a new term, the old text is still there, but it no longer matters.
pub live is_unreadable = @saved.is_unreadable and not @saved.has_failed

pub live is_unsaved = @saved.value != (@stored else Saved {})

// This changes whenever a day or a term is left behind, in any tab, or unsaved moves are dropped.
pub live today = (@saved.value.number, @term.day, @term.is_over, @setbacks)

fn read_stored() -> Saved? { json.try_decode<Saved>(try Storage.get(:local, key)) }

live other_tabs = storage.watch(key, on.outside_change: catch_up())

// A tab that's frozen, or that the Back button restores, hasn't heard what the others have saved.
task catch_up_when_shown {
  loop {
    await Window.wait_for(["visibilitychange"])
    catch_up()
  }
}

const moved_on = "The game has moved on in another tab. Here's where it is now."

// Takes up whatever another tab has saved, even in place of moves that this one couldn't save.
fn catch_up() {
  was_unsaved = @is_unsaved
  earlier = replace(edit @stored, read_stored())
  if not @saved.has_failed { return @saved.read_again() }
  if @stored == earlier { return }
  newest = @stored else return

  if was_unsaved and @saved.value != newest {
    @setbacks += 1
    toasts.show(moved_on, duration: 0s)  // It stays, since you're probably in the other tab.
  }

  @saved.set(newest)
}

// Every save goes through here. `seen` is the game that you were looking at when you chose. If
// another tab has changed that since, this tab catches up, saves nothing and returns false.
fn save(next: Saved, seen: Saved) -> Bool {
  setbacks_before = @setbacks
  catch_up()
  if @saved.value != seen {
    if @setbacks == setbacks_before { toasts.show(moved_on) }
    return false
  }

  @saved.set(next)
  @stored = read_stored()
  true
}

fn save_moves(moves: [Move]) -> Bool {
  var next = copy @saved.value
  next.moves.extend(moves)
  save(next, @saved.value)
}

// This is for the cover, so it never replaces a term.
pub fn start(number: TermNumber) {
  seen = copy @saved.value
  if seen.number is none { _ = save(Saved { number, has_fence: true }, seen) }
}

action replace_if_sure(next: Saved, question: Text, loss: Text, accept: Text, decline: Text) {
  skip if running

  seen = copy @saved.value
  is_sure = await dialog.confirm(
    question,
    detail: loss,
    accept: accept,
    decline: decline,
    is_destructive: true,
  )
  if is_sure { _ = save(next, seen) }
}

pub fn give_up() {
  loss = "Your album and your points will be lost."
  replace_if_sure(Saved {}, "Give up this term?", loss, "Give up", "Keep playing")
}

fn replace_results(next: Saved, question: Text, accept: Text) {
  replace_if_sure(next, question, "These results will be lost.", accept, "Keep my results")
}

pub fn leave() {
  replace_results(Saved {}, "Play a new term?", "Choose a term")
}

pub fn try_again() {
  replace_results(Saved { number: @number, has_fence: true }, "Try this term again?", "Start again")
}

pub fn can_play(move: Move) -> Bool { @term.objection_to(move) is none }

// Returns false, and does nothing, if the move isn't legal or this tab is out of date.
pub fn play(move: Move) -> Bool {
  if not can_play(move) { return false }
  unfinished = stickers.all_pages.filter(page => not @term.yours().has_finished(page))
  if not save_moves([move]) { return false }
  for page in unfinished { celebrate_if_finished(page) }
  true
}

// Rings every bell that's left. Any beyond the last one are skipped when the term is replayed.
pub fn skip_to_last_day() {
  _ = save_moves(List.filled(calendar.term_days, Move.ring_bell))
}

fn celebrate_if_finished(page: Page) {
  day = @term.scoreboard.day_finished(:you, page) else return
  points = calendar.page_points(day)
  toasts.show("You finished {catalog.page_title(page)}, for {points} points!", kind: :success)
}
