// Shortcuts for the page's tests.
import json { Json }
import test_tabs { BrowserTab, css, open_blank_tab, wait }
import ./rules/classmates { Classmate }
import ./rules/players { moves_of, three_packets }
import ./rules/stickers { Bundle, Sticker }
import ./rules/term { Move, Offer }

pub const buy_button = css(".shop button")
pub const offer_button = css(".offer-bar button")
pub const trade_button = css(".fence footer button")

// Opens the page in the middle of a term. Without the fence, the save is as an older page wrote it.
pub fn resume(number: Int, moves: List<Move>, has_fence: Bool = true) -> BrowserTab {
  save = if has_fence {
    json.fill(`{"number": ?, "moves": ?, "has_fence": true}`, number, moves)
  } else {
    json.fill(`{"number": ?, "moves": ?}`, number, moves)
  }

  tab = open_blank_tab()
  tab.store(:local, "last-sticker", save)
  tab.visit("/")
  tab
}

// The first Monday, with your three starting packets open. In term 132 your spares are then
// Clampire, Snorkeel, two Bubblub, Quadropus and Pearrot.
pub fn first_monday(number: Int, has_fence: Bool = true) -> BrowserTab {
  resume(number, three_packets, has_fence: has_fence)
}

// The same, talking to this classmate.
pub fn meet(name: Str, number: Int, has_fence: Bool = true) -> BrowserTab {
  tab = first_monday(number, has_fence: has_fence)
  talk_to(tab, name)
  tab
}

data Save { moves: List<Move> }
Save is Json

pub fn saved_moves(tab: BrowserTab) -> List<Move> {
  text = tab.stored(:local, "last-sticker") else panic("nothing is saved")
  (json.try_decode<Save>(text) else panic("the save can't be read")).moves
}

pub fn album(tab: BrowserTab) -> List<Text> { tab.texts(css(".stuck .sticker")) }

pub fn next_day(tab: BrowserTab) {
  tab.click("Next day")
  wait(1s)
}

pub fn ring_every_bell(tab: BrowserTab) {
  for _ in 0..14 { next_day(tab) }
  tab.click("End the term")
}

pub fn buy_packets(tab: BrowserTab, count: Int) {
  for _ in 0..count {
    tab.click(buy_button)
    wait(1s)
  }
}

pub fn talk_to(tab: BrowserTab, name: Str) { tab.click(css(".kid-{name}")) }

pub fn offer(tab: BrowserTab, gives: [Str], gets: [Str]) {
  for name in gives { tab.click("Give {name}") }
  for name in gets { tab.click("Ask for {name}") }
  tab.click(offer_button)
  wait(1s)
}

pub fn ask_price(tab: BrowserTab, name: Str, gets: [Str]) {
  talk_to(tab, name)
  offer(tab, [], gets)
}

// Term 1, once Dex has refused your Clampire for this.
pub fn refused_by_dex(wanted: Str) -> BrowserTab {
  tab = meet("dex", 1, has_fence: false)
  offer(tab, ["Clampire"], [wanted])
  tab
}

pub fn pick_for_infants(tab: BrowserTab, names: [Str]) {
  for name in names { tab.click("Give the infants {name}") }
}

// The line beside the mat's button.
pub fn hint(tab: BrowserTab) -> Text { tab.texts(css(".summary"))[0] }

// The words of the classmate's own offer, and then any warnings about it.
pub fn proposed(tab: BrowserTab) -> List<Text> { tab.texts(css(".proposal p")) }

pub fn withdrawal(tab: BrowserTab) -> List<Text> {
  tab.texts(css(".offer-bar .withdrawal-warning"))
}

pub const every_bell: List<Move> = List.filled(15, Move.ring_bell)

pub fn offer_move(
  partner: Classmate,
  gives: List<Sticker>,
  gets: List<Sticker>,
  packets: Size = 0,
) -> Move {
  :offer(Offer {
    partner,
    gives: Bundle { stickers: gives, packets },
    gets: Bundle { stickers: gets },
  })
}

// The end of term 1. On Monday you gave Otto a sealed packet for Bookwyrm and Snoozanova, and on
// Tuesday you gave Dex Wickwisp and Batellite for Mothmoose.
pub fn two_swaps() -> BrowserTab {
  monday: List<Move> = [
    :open_packet,
    :open_packet,
    offer_move(:otto, [], [15, 29], packets: 1),
    :ring_bell,
  ]
  resume(1, monday + [offer_move(:dex, [17, 28], [14])] + every_bell, has_fence: false)
}

// What's pictured on the two sides of the exchange that's inside `selector`.
pub fn pictured(tab: BrowserTab, selector: Str) -> List<List<Text>> {
  ["first", "last"].map(side => {
    items = "{selector} .bundle:{side}-child > *"
    List.filled_by(
      tab.count(css(items)),
      i => tab.attribute(css("{items}:nth-child({i + 1})"), "aria-label") else "",
    )
  })
}

// The number under each creature on the last day.
pub fn pulled(tab: BrowserTab) -> List<Int> {
  tab.texts(css(".pulled")).filter_map(text => text.replace("×", "").to_int())
}

// The game that leads to a control's screen, and the clicks that use it.
pub data Use { number: Int = 1, moves: List<Move> = [], has_fence: Bool = true, clicks: List<Text> }

pub fn controls_that_save() -> List<Use> {
  countered = three_packets + [offer_move(:dex, [0], [4])]
  trading = ["Clampire", "Snorkeel", "Bubblub"].map(it => "Give the infants {it}") + [trade_button]
  [
    Use { has_fence: false, clicks: ["Rip one open"] },
    Use { has_fence: false, clicks: ["Rip one open", "Rip another (2 left)"] },
    Use { has_fence: false, clicks: [buy_button] },
    Use { has_fence: false, clicks: ["Next day"] },
    Use { has_fence: false, clicks: ["Give sealed packet 1", "Ask for Crabbit", offer_button] },
    Use { has_fence: false, clicks: ["Ask for Crabbit", offer_button] },
    Use { moves: countered, has_fence: false, clicks: [css(".kid-dex"), "Shake on it"] },
    Use { number: 132, moves: three_packets, clicks: trading },
    Use { has_fence: false, clicks: ["New term", "Give up"] },
    Use {
      number: 40,
      moves: moves_of(:swapper, 40, has_fence: false)[..59],
      has_fence: false,
      clicks: ["Skip to the last day"],
    },
    Use { moves: every_bell, has_fence: false, clicks: ["Play a new term", "Choose a term"] },
    Use { moves: every_bell, has_fence: false, clicks: ["Try this term again", "Start again"] },
    Use {
      moves: every_bell,
      has_fence: false,
      clicks: ["Play a new term", "Choose a term", "Start the term"],
    },
  ]
}
