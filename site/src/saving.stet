// Keeps the game in the browser's storage, which all the tabs share. A tab stands in one of four
// ways, and two things move it between them: `catch_up` looks at the storage, and `save` writes it.
import json { Json }
import storage
import widgets/toasts
import ./rules/packets { TermNumber }
import ./rules/term { Move }

// A term is saved as its number and your moves, and there's no number while the cover is showing.
// A save from before there was a fence doesn't mention it, and so plays on without one.
pub data Saved { number: TermNumber? = none, moves: List<Move> = [], has_fence: Bool = false }
Saved is Json

pub fn new_term(number: TermNumber) -> Saved { Saved { number, has_fence: true } }

pub spec fn Saved.carries_on(self, earlier: Saved) -> Bool {
  earlier.number is none
    or (@number == earlier.number
      and @has_fence == earlier.has_fence
      and @moves.starts_with(earlier.moves))
}

const key = "last-sticker"

// The slot follows the storage until a save fails. Then it keeps its own game, until one succeeds.
live slot = storage.slot(key, Saved {})

pub live shown = @slot.value

// The game that a reload would bring back, as of this tab's last look.
var stored = read_stored()

fn read_stored() -> Saved? { json.try_decode<Saved>(try Storage.get(:local, key)) }

type Standing =
  | saved    // The storage has the game on show.
  | damaged  // The save can no longer be read, and the game on show has outlived it.
  | ahead    // The last save failed, and only this tab has the game on show.
  | level    // The last save failed, but the storage has the game on show anyway.

table standing_of(has_failed: Bool, is_stored: Bool) -> Standing {
  false | true  => :saved
  false | false => :damaged
  true  | false => :ahead
  true  | true  => :level
}

live standing = standing_of(@slot.has_failed, @shown == (@stored else Saved {}))

pub live is_unsaved = @standing is :damaged | :ahead

// If there's no room to save a new term, the old text is still there, but it no longer matters.
pub live is_unreadable = @slot.is_unreadable and @standing is :saved | :damaged

// What a tab does about what it finds in the storage.
type Step =
  | follow             // No save has failed, so the slot can read the storage for itself.
  | play_on            // There's nothing to catch up with.
  | rejoin(Saved)      // Another tab has saved this, and taking it up loses nothing.
  | drop_moves(Saved)  // Another tab has saved this, so the moves that weren't saved are lost.

fn step_for(found: Saved?) -> Step {
  if @standing is :saved | :damaged { return :follow }
  if found == @stored { return :play_on }
  theirs = found else return :play_on  // The save has been erased or damaged.
  if @standing == :ahead and theirs != @shown { :drop_moves(theirs) } else { :rejoin(theirs) }
}

// This goes up whenever unsaved moves are dropped, so that the page can start afresh.
pub var times_dropped = 0

const moved_on = "The game has moved on in another tab. Here's where it is now."

// Takes up whatever another tab has saved, and returns the step that this took.
fn catch_up() -> Step {
  found = read_stored()
  step = step_for(found)
  @stored = found
  match step {
    :follow => @slot.read_again()
    :play_on => {}
    :rejoin(theirs) => @slot.set(theirs)
    :drop_moves(theirs) => {
      @times_dropped += 1
      toasts.show(moved_on, duration: 0s)  // It stays, since you're probably in the other tab.
      @slot.set(theirs)
    }
  }

  step
}

live other_tabs = storage.watch(key, on.outside_change: _ = catch_up())

// A tab that's frozen, or that the Back button restores, hasn't heard what the others have saved.
task catch_up_when_shown {
  loop {
    await Window.wait_for(["visibilitychange"])
    _ = catch_up()
  }
}

// Every save goes through here. `seen` is the game that you were looking at when you chose. If
// another tab has changed that since, this tab catches up, saves nothing and returns false.
// Otherwise `next` goes on show, and the tab is ahead if there's no room for it.
pub fn save(next: Saved, seen: Saved) -> Bool {
  step = catch_up()
  if @shown != seen {
    if step is not :drop_moves(_) { toasts.show(moved_on) }  // That step has its own notice.
    return false
  }

  @slot.set(next)
  @stored = read_stored()
  true
}
