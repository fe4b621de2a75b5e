// What the page says before a press that would end a classmate's offer, and after one has lapsed.
import random
import test_tabs { BrowserTab, css }
import ../helpers {
  ask_price, buy_button, every_bell, first_monday, hint, next_day, offer, offer_button, offer_move,
  pick_for_infants, resume, talk_to, trade_button,
}
import ../rules/classmates { Classmate }
import ../rules/packets { TermNumber }
import ../rules/players { three_packets }
import ../rules/stickers { Bundle }
import ../rules/term { Move }

with test_tabs

const lapsed = css(".lapsed")

fn warning_in(tab: BrowserTab, place: Str) -> List<Text> {
  tab.texts(css("{place} .ending-warning"))
}

test "the fence names those whose offers it would end, and each then says that it has lapsed" {
  tab = first_monday(132)
  ask_price(tab, "priya", ["Bumblebear"])
  ask_price(tab, "wren", ["Radishark", "Fluffalo", "Drizzlamb"])
  pick_for_infants(tab, ["Clampire", "Snorkeel", "Bubblub"])
  expect warning_in(tab, ".fence").is_empty()
  pick_for_infants(tab, ["Bubblub"])
  expect warning_in(tab, ".fence").is_empty()
  pick_for_infants(tab, ["Quadropus"])
  expect warning_in(tab, ".fence") == ["This will end Priya's and Wren's offers."]
  tab.click(trade_button)
  for _ in 0..2 {
    talk_to(tab, "priya")
    expect tab.texts(lapsed) == ["Priya's offer has lapsed."]
    talk_to(tab, "wren")
    expect tab.texts(lapsed) == ["Wren's offer has lapsed."]
    tab.reload()
  }

  next_day(tab)
  for who in ["priya", "wren"] {
    talk_to(tab, who)
    expect tab.count(lapsed) == 0
  }
}

test "a handshake warns of another's offer that it would end, though you could still pay" {
  tab = first_monday(42)
  ask_price(tab, "mabel", ["Snorkeel"])
  ask_price(tab, "otto", ["Bubblub"])
  expect warning_in(tab, ".proposal") == ["This will end Mabel's offer."]
  talk_to(tab, "mabel")
  expect tab.is_visible("Shake on it") and warning_in(tab, ".proposal").is_empty()
}

test "the same handshake on the mat is free, and ends the other offer with no warning" {
  tab = first_monday(42)
  ask_price(tab, "mabel", ["Snorkeel"])
  ask_price(tab, "otto", ["Bubblub"])
  tab.click("Add one Drizzlamb")
  expect tab.texts(offer_button) == ["Offer free"]
  expect tab.texts(css(".offer-bar p")) == ["You give Drizzlamb for Bubblub."]
  tab.click(offer_button)
  expect tab.is_visible("5 minutes of recess")
  talk_to(tab, "mabel")
  expect tab.texts(lapsed) == ["Mabel's offer has lapsed."]
}

test "the fence warns of an offer that it would end, though you could still pay" {
  tab = first_monday(296)
  ask_price(tab, "dex", ["Thistlehog"])
  pick_for_infants(tab, ["Clampire", "Snorkeel", "Jellybrella"])
  expect warning_in(tab, ".fence") == ["This will end Dex's offer."]
}

test "both buttons warn of ripping a packet that Dex wants, and buying one brings his offer back" {
  tab = resume(132, [])
  ask_price(tab, "dex", ["Snorkeel"])
  expect warning_in(tab, ".bag").is_empty()
  tab.click("Rip one open")
  for place in [".bag", ".opened"] {
    expect warning_in(tab, place) == ["This will end Dex's offer."]
  }

  tab.click("Rip another (2 left)")
  expect tab.count(css(".ending-warning")) == 0
  tab.click("Done")
  expect tab.texts(lapsed) == ["Dex's offer has lapsed."] and tab.count(css(".proposal")) == 0
  tab.click(buy_button)
  expect tab.has_text(css(".proposal"), "two sealed packets for Snorkeel")
    and tab.count(lapsed) == 0
}

test "there's no warning that a packet will end an offer by finishing a page, but it lapses" {
  // Priya's counteroffer takes your album's copy of a creature on the page that's nearly finished.
  tab = resume(168, three_packets[..2] + [offer_move(:priya, [18], [0])], has_fence: false)
  expect tab.is_visible("Shake on it") and warning_in(tab, ".bag").is_empty()
  for target in ["Rip one open", "Done"] { tab.click(target) }
  expect tab.texts(css(".finished h3")) == ["Lunchbox"]
  expect tab.texts(lapsed) == ["Priya's offer has lapsed."]
}

test "a lapsed offer is forgotten once you make that classmate an offer, or ask their price" {
  tab = first_monday(132)
  ask_price(tab, "priya", ["Bumblebear"])
  pick_for_infants(tab, ["Clampire", "Snorkeel", "Quadropus"])
  tab.click(trade_button)
  expect tab.count(lapsed) == 1
  gives: List<Text> = each([], ["Pearrot"])
  offer(tab, gives, ["Comeow"])
  expect tab.count(lapsed) == 0
}

const shake_or_offer = "Shake on it, or make your own offer."

test "the mat points to their offer, until you pick something to give or recess is over" {
  tab = first_monday(132)
  ask_price(tab, "priya", ["Bumblebear"])
  expect hint(tab) == shake_or_offer
  tab.click("Ask for Bumblebear")
  expect hint(tab) == shake_or_offer
  tab.click("Give Pearrot")
  expect hint(tab) == "Now pick what you want for Pearrot."
  talk_to(tab, "dex")
  expect hint(tab) == "Pick something from each side."
  ask_price(tab, "priya", ["Fluffalo"])
  ask_price(tab, "priya", [])
  expect tab.is_visible("Shake on it") and hint(tab) == "There's no time for another offer today."
}

test "the mat doesn't tell you to rip the packets that an offer on show wants" {
  tab = resume(132, [])
  ask_price(tab, "dex", ["Snorkeel"])
  expect hint(tab) == shake_or_offer
}

// A day on which you have one sealed packet, and have asked two classmates their price.
fn two_prices(number: TermNumber) -> List<Move> {
  var rng = random.new(number)
  var moves = three_packets + List.filled(3, Move.buy_packet) + three_packets[..2]
  moves.extend(every_bell[..1 + rng.below(5)])
  played = term.replay(number, moves)
  first = Classmate.all[rng.below(5)]
  for who in [first, first.neighbor(1 + rng.below(4))] {
    spares = played.playground.hand(:classmate(who)).spares()
    if spares.is_empty() { continue }
    moves.push(:ask_price(who, Bundle { stickers: [spares[rng.below(spares.size)]] }))
  }

  moves
}

fn offering(tab: BrowserTab) -> List<Text> { tab.texts(css(".kid:has(.psst) strong")) }

// Where each button is, which is also where its warning is.
table Press | place: Str  | button: Str {
  shake     | ".proposal" | "Shake on it"
  trade     | ".fence"    | trade_button
  rip       | ".bag"      | "Rip one open"
}

test "whatever the offers, a button warns of just those that pressing it turns out to end" {
  set_time_limit(120s)
  press = each(Press.shake, Press.trade, Press.rip)
  var ending = 0, sparing = 0
  for number in 1..=200 {
    moves = two_prices(number)
    played = term.replay(number, moves)
    if Classmate.all.count(who => played.proposal(who) is not none) < 2 { continue }
    if press == :trade and played.obstacle_at_fence() is not none { continue }

    tab = resume(number, moves)
    var others = offering(tab)
    if press == :shake { talk_to(tab, others.remove(number % 2).lower_ascii()) }
    if press == :trade {
      pick_for_infants(tab, tab.texts(css(".choice:enabled"))[..3])
    }

    warning = warning_in(tab, press.place)
    tab.click(press.button)
    if press == :rip { tab.click("Done") }

    left = offering(tab)
    ended = others.filter(name => not left.has(name))
    expect warning == match ended {
      [] => []
      [only] => ["This will end {only}'s offer."]
      [first, second] => ["This will end {first}'s and {second}'s offers."]
      else => panic("only two have offers")
    }

    for name in Classmate.all.map(who => Text(who.label)) {
      talk_to(tab, name.lower_ascii())
      expect tab.texts(lapsed) == if ended.has(name) { ["{name}'s offer has lapsed."] } else { [] }
    }

    tab.close()
    if ended.is_empty() { sparing += 1 } else { ending += 1 }
    if ending >= 4 and sparing >= 4 { return }
  }

  panic("too few presses end an offer, or too few spare them all")
}
