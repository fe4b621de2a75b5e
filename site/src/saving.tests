import random
import test_tabs { BrowserTab, css, open_blank_tab, open_tab, role, wait }
import ./helpers {
  Use, buy_button, controls_that_save, every_bell, first_monday, next_day, resume, saved_moves,
}
import ./views/words

with test_tabs

// A tab that's frozen, or that the Back button restores, hasn't heard what other tabs have saved.
test "a cover that's out of date doesn't start over the term that another tab is playing" {
  tab = open_tab("/")
  playing = json.encode(Saved { number: 1, moves: [:open_packet] })
  tab.store(:local, key, playing, is_heard: false)
  tab.click("Start the term")
  expect tab.stored(:local, key) == playing and tab.is_visible("5 of 30")
}

const elsewhere = Saved { number: 1, moves: [:open_packet, :ring_bell] }

test "no control changes a game that its tab hasn't shown, and the tab catches up" {
  for Use { number, moves, has_fence, clicks } in controls_that_save() {
    tab = resume(number, moves, has_fence: has_fence)
    for i, target in clicks {
      if i == clicks.size - 1 {
        tab.store(:local, key, json.encode(elsewhere), is_heard: false)
      }

      tab.click(target)
    }

    expect tab.stored(:local, key) == json.encode(elsewhere)
    expect tab.is_visible("Tuesday, week 1") and tab.is_visible("5 of 30")
    tab.close()
  }
}

test "giving up spares a term that another tab has started since you were asked" {
  tab = resume(2, [], has_fence: false)
  tab.click("New term")
  tab.store(:local, key, json.encode(elsewhere))
  tab.click("Give up")
  expect tab.stored(:local, key) == json.encode(elsewhere)
}

test "a term can be started over a damaged save, or with no room to save it" {
  tab = first_monday(0, has_fence: false)
  tab.set_storage_full(each(false, true))
  for _ in 0..2 {
    tab.type("Term number", "1")
    for target in ["Start the term", "Rip one open", "Done"] { tab.click(target) }
    expect tab.is_visible("5 of 30")
    for target in ["New term", "Give up"] { tab.click(target) }
  }
}

test "a damaged save goes back to the cover" {
  expect first_monday(0, has_fence: false).is_visible("Start the term")
}

test "the game goes on when the browser can't save" {
  tab = resume(1, [], has_fence: false)
  tab.set_storage_full(true)
  tab.click("Rip one open")
  tab.click("Rip another (2 left)")
  tab.click("Done")
  expect tab.is_visible("7 of 30")
}

const unsaved_line = css(".unsaved")

fn dismiss_notices(tab: BrowserTab) {
  while tab.count(css(".toast")) > 0 { tab.click(css(".toast:last-child button")) }
  if tab.count(role(:button, "Dismiss")) > 0 { tab.click("Dismiss") }
}

// Term 132, with one packet ripped open that there was no room to save. Now there's room.
fn one_rip_ahead() -> BrowserTab {
  tab = resume(132, [])
  tab.set_storage_full(true)
  for target in ["Rip one open", "Done"] { tab.click(target) }
  dismiss_notices(tab)
  tab.set_storage_full(false)
  tab
}

test "a tab that couldn't save catches up with another's move, says so, and saves again" {
  tab = one_rip_ahead()
  open_tab("/").click(buy_button)
  wait(1m)
  while not tab.is_visible("Tuesday, week 1") { next_day(tab) }
  expect saved_moves(tab) == [:buy_packet, :ring_bell]
  expect tab.is_visible(moved_on) and not tab.is_visible(unsaved_line)
  for _ in 0..2 {
    expect tab.texts(css(".date, .errand p, .album-count"))
      == ["Tuesday, week 1", "4 sealed packets", "80p to spend", "15 minutes of recess", "0 of 30"]
    tab.reload()
  }
}

test "a line says that the game isn't saved, until a later move saves it all" {
  tab = one_rip_ahead()
  wait(1m)
  expect tab.texts(unsaved_line) == ["This game isn't saved on this device."]
  next_day(tab)
  expect not tab.is_visible(unsaved_line) and not tab.is_visible(moved_on)
  tab.reload()
  expect tab.is_visible("Tuesday, week 1") and tab.is_visible("4 of 30")
}

test "unsaved moves are dropped with one notice, heard of or not, and with room or without" {
  tab = resume(132, [])
  tab.set_storage_full(true)
  tab.click("Rip one open")
  bought = json.encode(Saved { number: 132, moves: [:buy_packet], has_fence: true })
  is_heard = each(false, true)
  tab.set_storage_full(each(false, true))
  tab.store(:local, key, bought, is_heard: is_heard)
  if not is_heard { tab.click("Rip another (2 left)") }
  expect tab.count(css(".toast"), showing: "The game has moved on in another tab.") == 1
  expect tab.is_visible("4 sealed packets") and tab.count(css(".find")) == 0
  expect tab.stored(:local, key) == bought and not tab.is_visible(unsaved_line)
}

test "nothing is dropped if another tab saves the very same move, or the save is erased" {
  tab = one_rip_ahead()
  is_erased = each(false, true)
  if is_erased { tab.store(:local, key, none) } else { open_tab("/").click("Rip one open") }
  expect tab.is_visible(unsaved_line) == is_erased and not tab.is_visible(moved_on)
  next_day(tab)
  expect saved_moves(tab) == [:open_packet, :ring_bell]
}

test "a game that's saved is never called unsaved, even for a moment" {
  tab = open_tab("/")
  other = open_tab("/")
  always(
    () => not tab.is_visible(unsaved_line) and not other.is_visible(unsaved_line),
    () => {
      for target in ["Start the term", "Rip one open", "Done", "Next day"] { tab.click(target) }
      for target in ["New term", "Give up"] { other.click(target) }
    },
  )
}

test "the line stays in sight on a phone, however far down you are" {
  tab = one_rip_ahead()
  tab.resize(360, 740)
  tab.scroll_by(css("html"), 0, 900)
  expect tab.bounding_box(unsaved_line).y == 0.0 and tab.bounding_box(css(".top-bar")).y < 0.0
}

type Happening = press | press_elsewhere | fill | free | damage | save_while_frozen | reload

// Presses come up most, so that a tab is often more than one move ahead.
const happenings: List<Happening> = Happening.all + [:press, :press, :press_elsewhere, :fill]

// Makes a move, or else leaves a term or starts one.
fn press_something(tab: BrowserTab, choice: Int) {
  if tab.is_visible("Start the term") {
    tab.click("Start the term")
  } else if choice == 0 {
    for target in ["New term", "Give up"] { tab.click(target) }
  } else if choice <= 3 and tab.is_enabled(buy_button) {
    tab.click(buy_button)
  } else {
    tab.click("Next day")
  }

  wait(1s)
  dismiss_notices(tab)
}

// The term's date and purse are those in the browser's save, or it's the cover and there's none.
fn shows_saved_game(tab: BrowserTab) -> Bool {
  on_page = tab.texts(css(".date, .shop p"))
  game = json.try_decode<Saved>(tab.stored(:local, key) else "") else Saved {}
  played =
    term.replay(game.number else return on_page.is_empty(), game.moves, has_fence: game.has_fence)
  on_page == [words.date(played.day), "{words.money(played.purse())} to spend"]
}

test "whatever befalls the storage, each tab shows the saved game or says that it doesn't" {
  set_time_limit(120s)
  var rng = random.new(each(1..=8))
  tabs = [resume(132, []), open_tab("/")]
  for _ in 0..25 {
    match happenings[rng.below(happenings.size)] {
      :press => press_something(tabs[0], rng.below(8))
      :press_elsewhere => press_something(tabs[1], rng.below(8))
      :fill => for tab in tabs { tab.set_storage_full(true) }
      :free => for tab in tabs { tab.set_storage_full(false) }
      :damage => tabs[0].store(:local, key, if rng.below(2) == 0 { "not json" } else { none })
      :save_while_frozen => {
        for tab in tabs { tab.hide() }
        tabs[0].store(:local, key, json.encode(elsewhere), is_heard: false)
        for tab in tabs { tab.show() }
      }
      :reload => tabs[0].reload()
    }

    for tab in tabs { expect shows_saved_game(tab) or tab.is_visible(unsaved_line) }
  }

  // Given room, either tab saves its next move, and both then show it.
  for tab in tabs { tab.set_storage_full(false) }
  for tab in tabs {
    earlier = tab.stored(:local, key)
    press_something(tab, 7)
    expect tab.stored(:local, key) != earlier
    expect tabs.all(it => shows_saved_game(it) and not it.is_visible(unsaved_line))
  }
}

const unreadable = "Your saved term couldn't be read."

test "the cover says that a save couldn't be read, until a new term is started" {
  tab = open_blank_tab()
  tab.store(
    :local,
    key,
    each("not json", `{"number": 0, "moves": []}`, `{"number": 1, "moves": [7]}`),
  )
  tab.visit("/")
  expect tab.is_visible(unreadable)
  tab.type("Term number", "10")
  tab.reload()
  expect tab.is_visible(unreadable)

  tab.set_storage_full(each(false, true))
  tab.type("Term number", "1")
  for target in ["Start the term", "New term", "Give up"] { tab.click(target) }
  expect tab.is_visible("Start the term") and not tab.is_visible(unreadable)
}

test "nothing is called unreadable on a first visit, or after a term has been played out" {
  expect not open_tab("/").is_visible(unreadable)
  tab = resume(1, every_bell, has_fence: false)
  for target in ["Play a new term", "Choose a term"] { tab.click(target) }
  tab.reload()
  expect tab.is_visible("Start the term") and not tab.is_visible(unreadable)
}

test "a cover that's already showing says so when the save becomes unreadable" {
  tab = resume(1, [], has_fence: false)
  for target in ["New term", "Give up"] { tab.click(target) }
  tab.store(:local, key, "not json")
  expect tab.is_visible(unreadable)
}

test "a term that's being played outlives its save becoming unreadable" {
  tab = resume(1, [], has_fence: false)
  tab.store(:local, key, "not json", is_heard: each(false, true))
  tab.click("Next day")
  tab.reload()
  expect tab.is_visible("Tuesday, week 1") and tab.stored(:local, "{key}.unread") == "not json"
}
