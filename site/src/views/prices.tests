// Asking a classmate's price, on the page.
import test_tabs { css, wait }
import ../helpers {
  album, ask_price, every_bell, first_monday, offer_button, pictured, proposed, resume, saved_moves,
  talk_to, withdrawal,
}
import ../rules/stickers { Bundle }
import ../rules/term { Move }

with test_tabs

test "a price takes five minutes to ask, is saved, and is free to shake on" {
  tab = first_monday(132)
  expect tab.texts(offer_button) == ["Offer 5 min"] and tab.is_disabled(offer_button)
  tab.click("Ask for Bumblebear")
  expect tab.texts(offer_button) == ["Ask their price 5 min"] and withdrawal(tab).is_empty()
  tab.click(offer_button)
  expect tab.attribute("Ask for Bumblebear", "aria-pressed") == "true"
  for _ in 0..2 {
    expect proposed(tab) == ["Priya's offer: you give Quadropus and Bubblub for Bumblebear."]
    expect tab.texts(css("q")) == ["I've worked it out, and this is my price."]
    expect tab.is_visible("10 minutes of recess") and tab.is_visible("9 of 30")
    tab.reload()
  }

  tab.click("Shake on it")
  expect tab.is_visible("10 minutes of recess") and tab.is_visible("10 of 30")
  expect tab.texts(css(".album .theme-0 .stuck"))
    == ["Clampire +1", "Snorkeel +1", "Bubblub +1", "Quadropus"]
}

test "a price can have four things, and two of one creature" {
  tab = first_monday(132)
  ask_price(tab, "priya", ["Drizzlamb"])
  expect proposed(tab)
    == ["Priya's offer: you give Quadropus, two Bubblub and Clampire for Drizzlamb."]
}

test "a price can be in sealed packets" {
  tab = resume(132, [])
  ask_price(tab, "dex", ["Snorkeel"])
  expect proposed(tab) == ["Dex's offer: you give two sealed packets for Snorkeel."]
}

test "one price covers all that you've picked" {
  tab = first_monday(132)
  ask_price(tab, "wren", ["Radishark", "Fluffalo", "Drizzlamb"])
  expect proposed(tab)
    == ["Wren's offer: you give Quadropus for Radishark, Fluffalo and Drizzlamb."]
}

test "a price goes up as you keep asking, in a term from before the fence too" {
  tab = first_monday(132, has_fence: false)
  tab.click("Ask for Fluffalo")
  for price in ["Quadropus", "Quadropus and Bubblub", "Quadropus and Bubblub"] {
    ask_price(tab, "priya", [])
    expect proposed(tab) == ["Priya's offer: you give {price} for Fluffalo."]
  }

  expect tab.is_visible("Recess is over") and tab.is_disabled(offer_button)
  expect withdrawal(tab).is_empty()
  tab.click("Shake on it")
  expect album(tab).has("Fluffalo")
  ended = resume(132, saved_moves(tab) + every_bell, has_fence: false)
  expect ended.is_visible("You asked for Fluffalo 3 times. It was common all along.")
}

test "with no spares, you've nothing to tempt them, but they still remember" {
  tab = first_monday(67)
  ask_price(tab, "priya", ["Drizzlamb"])
  expect tab.texts(css("q")) == ["I've checked twice, and you've nothing to tempt me."]
  expect proposed(tab).is_empty() and tab.is_visible("10 minutes of recess")
  expect tab.has_text(css(".speech"), "Priya suspects you need Drizzlamb.")
}

test "Dex names no price that he'd lose by, and his earlier one is still withdrawn" {
  tab = resume(132, [:open_packet, :open_packet])
  ask_price(tab, "dex", ["Snorkeel"])
  expect proposed(tab) == [
    "Dex's offer: you give Clampire and a sealed packet for Snorkeel.",
    "You already have Snorkeel.",
  ]
  ask_price(tab, "dex", ["Acornet", "Radishark", "Wickwisp"])
  expect tab.texts(css("q")) == ["For that? The best you can spare is not enough."]
  expect proposed(tab).is_empty() and tab.is_visible("5 minutes of recess")
}

test "a price that's short of Priya's margin can be met on the mat, for free" {
  tab = first_monday(132)
  ask_price(tab, "priya", ["Comeow"])
  for name in ["Quadropus", "Bubblub", "Bubblub", "Clampire"] { tab.click("Add one {name}") }
  expect tab.texts(offer_button) == ["Offer free"]
  tab.click(offer_button)
  expect album(tab).has("Comeow") and tab.is_visible("10 minutes of recess")
}

test "a price goes, with its line, once you've swapped away the spare that it needs" {
  tab = first_monday(132)
  ask_price(tab, "priya", ["Fluffalo"])
  ask_price(tab, "wren", ["Radishark", "Drizzlamb"])
  expect pictured(tab, ".proposal")[0] == ["Quadropus"]
  tab.click("Shake on it")
  talk_to(tab, "priya")
  expect proposed(tab).is_empty()
    and tab.texts(css("q")) == ["My notes say that you need Fluffalo."]
}

test "a finger can ask a price for four things on a phone, and the answer is in sight" {
  tab = first_monday(132)
  tab.resize(360, 740)
  talk_to(tab, "wren")
  for i in 1..=4 {
    tab.press_in(css(".pile-get .need .pick:nth-child({i}) .tile"), "enter")
  }

  tab.tap(offer_button)
  wait(1s)
  (price, bar) = (tab.bounding_box(css(".proposal")), tab.bounding_box(css(".offer-bar")))
  expect price.y >= 0.0 and price.y + price.height <= bar.y
  expect not tab.overflows_horizontally(css("html, .proposal, .offer-bar"))
}

test "a save that spends every turn of the term on asking prices opens" {
  var played = term.Term(132, has_fence: false), moves = List<Move>()
  while not played.is_over {
    theirs = played.playground.hand(:classmate(:priya))
    gets = Bundle { stickers: stickers.all_stickers.filter(it => theirs.loose_copies(it) > 0)[..4] }
    move: Move = if played.turns_left > 0 { :ask_price(:priya, gets) } else { :ring_bell }
    played.play(move)
    moves.push(move)
  }

  expect played.times_asked.sum() == 15 * 3 * 4
  expect resume(132, moves, has_fence: false)
    .has_text(css(".most-wanted"), " {played.times_asked.max() else 0} times.")
}
