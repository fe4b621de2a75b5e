import test_tabs { BrowserTab, css, wait }
import ../rules/classmates { Classmate }
import ../rules/players { moves_of, three_packets }
import ../rules/stickers { Bundle }
import ../rules/term { Move, Offer }
import ../art/catalog
import ../helpers {
  album, ask_price, buy_packets, every_bell, first_monday, meet, next_day, offer, offer_button,
  offer_move, pictured, proposed, resume, saved_moves, talk_to,
}

with test_tabs

fn refused_by_dex(wanted: Str) -> BrowserTab {
  tab = meet("dex", 1, has_fence: false)
  offer(tab, ["Clampire"], [wanted])
  tab
}

test "a counteroffer does what it says, and takes no time" {
  tab = refused_by_dex("Crabbit")
  expect proposed(tab) == ["Dex's counteroffer: you give Clampire and Wickwisp for Crabbit."]
  expect pictured(tab, ".proposal") == [["Clampire", "Wickwisp"], ["Crabbit"]]
  tab.click("Shake on it")
  expect album(tab).has("Crabbit") and tab.texts(css(".spare-count")) == ["+1", "+1", "+1"]
  expect tab.is_visible("10 minutes of recess")
  expect tab.count(css(".proposal")) == 0 and tab.count(css(".thought")) == 0
}

test "a counteroffer can still be taken once recess is over" {
  tab = refused_by_dex("Crabbit")
  buy_packets(tab, 2)
  expect tab.is_visible("Recess is over")
  tab.click("Shake on it")
  expect album(tab).has("Crabbit")
}

test "Otto takes his own counteroffer when you put it on the mat" {
  tab = meet("otto", 1, has_fence: false)
  offer(tab, ["Clampire"], ["Orbowl"])
  expect proposed(tab) == ["Otto's counteroffer: you give Clampire and Batellite for Orbowl."]
  offer(tab, ["Batellite"], [])
  expect tab.texts(css("q")) == ["Deal! Deal! Deal!"] and album(tab).has("Orbowl")
  expect tab.is_visible("10 minutes of recess")
}

test "meeting a counteroffer on the mat is free, even once recess is over" {
  tab = refused_by_dex("Crabbit")
  buy_packets(tab, 2)
  expect tab.texts(offer_button) == ["Offer 5 min"] and tab.is_disabled(offer_button)
  tab.click("Give Wickwisp")
  expect tab.texts(offer_button) == ["Offer free"]
  expect tab.texts(css(".summary")) == ["You give Clampire and Wickwisp for Crabbit."]
  tab.click(offer_button)
  expect album(tab).has("Crabbit")
}

test "a counteroffer lapses once Dex has seen enough to think it a bad deal" {
  tab = refused_by_dex("Crabbit")
  talk_to(tab, "priya")
  offer(tab, ["Wickwisp"], ["Drizzlamb"])
  talk_to(tab, "dex")
  expect tab.count(css(".proposal")) == 0
}

test "Dex's offer ends when you make him a different one" {
  tab = refused_by_dex("Comeow")
  next_day(tab)
  expect tab.has_text(css(".proposal"), "for Comeow")
  offer(tab, ["Quadropus", "Acornet"], ["Drizzlamb"])
  expect album(tab).has("Drizzlamb") and tab.count(css(".proposal")) == 0
}

fn withdrawal(tab: BrowserTab) -> List<Text> { tab.texts(css(".offer-bar .withdrawal-warning")) }

test "the mat warns that a different offer will withdraw Otto's counteroffer" {
  tab = meet("otto", 1, has_fence: false)
  for target in ["Give Clampire", "Ask for Orbowl"] { tab.click(target) }
  expect withdrawal(tab).is_empty()
  offer(tab, [], [])
  expect withdrawal(tab) == ["Offering this will withdraw Otto's counteroffer."]

  // Giving what he asked for takes him up on it, and so does giving more.
  for target in ["Give Batellite", "Add one Clampire"] {
    tab.click(target)
    expect withdrawal(tab).is_empty() and tab.texts(offer_button) == ["Offer free"]
  }

  tab.click("Ask for Pearrot")
  expect withdrawal(tab) == ["Offering this will withdraw Otto's counteroffer."]
}

test "the warning is only of an offer that can be made, to whoever has one standing" {
  tab = refused_by_dex("Comeow")
  next_day(tab)
  tab.click("Give Quadropus")
  expect withdrawal(tab).is_empty()
  tab.click("Ask for Drizzlamb")
  expect withdrawal(tab) == ["Offering this will withdraw Dex's offer."]

  talk_to(tab, "otto")
  for target in ["Give Clampire", "Ask for Orbowl"] { tab.click(target) }
  expect withdrawal(tab).is_empty() and not tab.is_disabled(offer_button)

  talk_to(tab, "dex")
  for target in ["Give Quadropus", "Ask for Drizzlamb"] { tab.click(target) }
  buy_packets(tab, 3)
  expect withdrawal(tab).is_empty() and tab.has_text(css(".proposal"), "Dex's offer")
}

test "Otto stays fooled by a decoy, even after taking it as part of his counteroffer" {
  asks = [offer_move(:otto, [5], [21]), offer_move(:otto, [5], [0])]
  tab = resume(3, three_packets + asks, has_fence: false)
  talk_to(tab, "otto")
  expect pictured(tab, ".proposal") == [["Quadropus", "Pearrot"], ["Clampire"]]
  tab.click("Shake on it")
  expect tab.has_text(css(".speech"), "Otto suspects you need Pearrot.")
}

test "a counteroffer warns you if the spare that it asks for has since gone" {
  tab = refused_by_dex("Mothmoose")
  talk_to(tab, "priya")
  offer(tab, ["Wickwisp"], ["Drizzlamb"])
  talk_to(tab, "dex")
  expect tab.texts(css(".proposal .peel-warning")) == ["This peels Wickwisp out of your album."]
}

test "the day after you ask, Dex comes to you with an offer" {
  tab = refused_by_dex("Comeow")
  expect tab.count(css(".psst")) == 0
  next_day(tab)
  expect tab.count(css(".psst")) == 1 and tab.count(css(".kid-dex .psst")) == 1
  expect tab.texts(css("q")) == ["Word is, someone's desperate for Comeow."]
  expect proposed(tab) == ["Dex's offer: you give Wickwisp and Batellite for Comeow."]
  tab.click("Shake on it")
  expect album(tab).has("Comeow") and tab.is_visible("15 minutes of recess")
}

test "Dex doesn't ask for Pearrots in return for the Pearrot that was your decoy" {
  tab = meet("dex", 3, has_fence: false)
  offer(tab, ["Quadropus"], ["Donewt", "Pearrot"])
  next_day(tab)
  expect tab.attribute(css(".kid-dex .thought"), "aria-label") == "Dex suspects you need Pearrot"
  expect tab.count(css(".proposal")) == 0 and tab.count(css(".psst")) == 0
}

test "Dex doesn't put Moonmoo among the stickers that he wants for Moonmoo" {
  tab = meet("dex", 2, has_fence: false)
  offer(tab, ["Jellybrella"], ["Drizzlamb", "Moonmoo"])
  next_day(tab)
  expect proposed(tab) == [
    "Dex's offer: you give Jellybrella, Bookwyrm, Comeow and Fluffalo for Moonmoo.",
    "You already have Moonmoo.",
  ]
}

test "Otto doesn't ask for the Orbowl that you've found since you asked him for one" {
  tab = meet("otto", 1, has_fence: false)
  offer(tab, ["Clampire"], ["Orbowl"])
  next_day(tab)
  buy_packets(tab, 3)
  for step in ["Rip one open", "Rip another (2 left)", "Rip another (1 left)", "Done"] {
    tab.click(step)
    wait(1s)
  }

  next_day(tab)
  expect proposed(tab)
    == ["Otto's offer: you give Donewt and Bumblebear for Orbowl.", "You already have Orbowl."]
}

test "a counteroffer doesn't ask for a creature that you asked for" {
  tab = meet("otto", 1, has_fence: false)
  offer(tab, ["Batellite"], ["Pearrot", "Snorkeel"])
  expect tab.texts(css("q")) == ["Argh, almost!"]
  expect tab.count(css(".proposal")) == 0 and tab.count(css(".psst")) == 0
}

test "a swap of four for four fits a phone, as a counteroffer and on the last day" {
  moves = three_packets + [offer_move(:priya, [1, 5, 9], [4, 20, 25, 26])]
  counter =
    term.replay(1, moves, has_fence: false).proposal(:priya) else panic("there's no counteroffer")
  tab = resume(1, moves + each([], [Move.accept(counter)] + every_bell), has_fence: false)
  tab.resize(360, 740)
  expect pictured(tab, ":is(.proposal, .swap-card)").map(side => side.size) == [4, 4]
  expect not tab.overflows_horizontally(css("html, .proposal, .swap-card"))
}

test "a counteroffer that you leave is followed by an offer" {
  tab = refused_by_dex("Mothmoose")
  expect proposed(tab) == ["Dex's counteroffer: you give Clampire and Wickwisp for Mothmoose."]
  next_day(tab)
  expect proposed(tab) == ["Dex's offer: you give Wickwisp and Batellite for Mothmoose."]
}

test "a saved game skips a swap of three Pearrots for one" {
  pearrots = Offer {
    partner: :dex,
    gives: Bundle { stickers: [21, 21, 21] },
    gets: Bundle { stickers: [21] },
  }

  tab = resume(
    3,
    three_packets + [offer_move(:dex, [5], [22, 21]), :ring_bell, :accept(pearrots)],
    has_fence: false,
  )
  expect tab.is_visible("Tuesday, week 1")
  expect tab.texts(css(".stuck", showing: "Pearrot")) == ["Pearrot +3"]
}

test "the news has yesterday's swaps between classmates, and none of yours" {
  tab = refused_by_dex("Crabbit")
  tab.click("Shake on it")
  expect tab.count(css(".news")) == 0
  next_day(tab)
  expect tab.texts(css(".news li > :first-child"))
    == ["Priya with Mabel", "Dex with Otto", "Mabel with Wren", "Otto with Priya", "Wren with Dex"]
}

test "the news is only of the day before" {
  moves = three_packets + [:ring_bell, :ring_bell]
  tuesday = term.replay(1, moves, has_fence: false).swaps.filter(swap => swap.day == 2)
  tab = resume(1, moves, has_fence: false)
  expect tab.count(css(".news li")) == tuesday.size
  first = tuesday[0].deal
  expect pictured(tab, ".news li:first-child")
    == [first.gives, first.gets].map(side => side.stickers.map(it => Text(catalog.name(it))))
}

test "a price takes five minutes to ask, is saved, and is free to shake on" {
  tab = first_monday(132)
  expect tab.texts(offer_button) == ["Offer 5 min"] and tab.is_disabled(offer_button)
  tab.click("Ask for Bumblebear")
  expect tab.texts(offer_button) == ["Ask their price 5 min"] and withdrawal(tab).is_empty()
  tab.click(offer_button)
  expect tab.attribute("Ask for Bumblebear", "aria-pressed") == "true"
  for _ in 0..2 {
    expect proposed(tab) == ["Priya's offer: you give Quadropus and Bubblub for Bumblebear."]
    expect tab.texts(css("q")) == ["I've worked it out, and this is my price."]
    expect tab.is_visible("10 minutes of recess") and tab.is_visible("9 of 30")
    tab.reload()
  }

  tab.click("Shake on it")
  expect tab.is_visible("10 minutes of recess") and tab.is_visible("10 of 30")
  expect tab.texts(css(".album .theme-0 .stuck"))
    == ["Clampire +1", "Snorkeel +1", "Bubblub +1", "Quadropus"]
}

test "a price can have four things, and two of one creature" {
  tab = first_monday(132)
  ask_price(tab, "priya", ["Drizzlamb"])
  expect proposed(tab)
    == ["Priya's offer: you give Quadropus, two Bubblub and Clampire for Drizzlamb."]
}

test "a price can be in sealed packets" {
  tab = resume(132, [])
  ask_price(tab, "dex", ["Snorkeel"])
  expect proposed(tab) == ["Dex's offer: you give two sealed packets for Snorkeel."]
}

test "one price covers all that you've picked" {
  tab = first_monday(132)
  ask_price(tab, "wren", ["Radishark", "Fluffalo", "Drizzlamb"])
  expect proposed(tab)
    == ["Wren's offer: you give Quadropus for Radishark, Fluffalo and Drizzlamb."]
}

test "asking again withdraws their offer, and the mat warns of that" {
  tab = first_monday(132)
  ask_price(tab, "priya", ["Fluffalo"])
  expect proposed(tab) == ["Priya's offer: you give Quadropus for Fluffalo."]
  for name in ["Fluffalo", "Bumblebear"] { tab.click("Ask for {name}") }
  expect withdrawal(tab) == ["Asking will withdraw Priya's offer."]
  ask_price(tab, "priya", [])
  expect proposed(tab) == ["Priya's offer: you give Quadropus and Bubblub for Bumblebear."]
  tab.click("Give Pearrot")
  expect tab.texts(offer_button) == ["Offer 5 min"]
}

test "a price goes up as you keep asking, in a term from before the fence too" {
  tab = first_monday(132, has_fence: false)
  tab.click("Ask for Fluffalo")
  for price in ["Quadropus", "Quadropus and Bubblub", "Quadropus and Bubblub"] {
    ask_price(tab, "priya", [])
    expect proposed(tab) == ["Priya's offer: you give {price} for Fluffalo."]
  }

  expect tab.is_visible("Recess is over") and tab.is_disabled(offer_button)
  expect withdrawal(tab).is_empty()
  tab.click("Shake on it")
  expect album(tab).has("Fluffalo")
  ended = resume(132, saved_moves(tab) + every_bell, has_fence: false)
  expect ended.is_visible("You asked for Fluffalo 3 times. It was common all along.")
}

test "with no spares, you've nothing to tempt them, but they still remember" {
  tab = first_monday(67)
  ask_price(tab, "priya", ["Drizzlamb"])
  expect tab.texts(css("q")) == ["I've checked twice, and you've nothing to tempt me."]
  expect proposed(tab).is_empty() and tab.is_visible("10 minutes of recess")
  expect tab.has_text(css(".speech"), "Priya suspects you need Drizzlamb.")
}

test "Dex names no price that he'd lose by, and his earlier one is still withdrawn" {
  tab = resume(132, [:open_packet, :open_packet])
  ask_price(tab, "dex", ["Snorkeel"])
  expect proposed(tab) == [
    "Dex's offer: you give Clampire and a sealed packet for Snorkeel.",
    "You already have Snorkeel.",
  ]
  ask_price(tab, "dex", ["Acornet", "Radishark", "Wickwisp"])
  expect tab.texts(css("q")) == ["For that? The best you can spare is not enough."]
  expect proposed(tab).is_empty() and tab.is_visible("5 minutes of recess")
}

test "a price that's short of Priya's margin can be met on the mat, for free" {
  tab = first_monday(132)
  ask_price(tab, "priya", ["Comeow"])
  for name in ["Quadropus", "Bubblub", "Bubblub", "Clampire"] { tab.click("Add one {name}") }
  expect tab.texts(offer_button) == ["Offer free"]
  tab.click(offer_button)
  expect album(tab).has("Comeow") and tab.is_visible("10 minutes of recess")
}

test "a price goes, with its line, once you've swapped away the spare that it needs" {
  tab = first_monday(132)
  ask_price(tab, "priya", ["Fluffalo"])
  ask_price(tab, "wren", ["Radishark", "Drizzlamb"])
  expect pictured(tab, ".proposal")[0] == ["Quadropus"]
  tab.click("Shake on it")
  talk_to(tab, "priya")
  expect proposed(tab).is_empty()
    and tab.texts(css("q")) == ["My notes say that you need Fluffalo."]
}

test "a finger can ask a price for four things on a phone, and the answer is in sight" {
  tab = first_monday(132)
  tab.resize(360, 740)
  talk_to(tab, "wren")
  for i in 1..=4 {
    tab.press_in(css(".pile-get .need .pick:nth-child({i}) .tile"), "enter")
  }

  tab.tap(offer_button)
  wait(1s)
  (price, bar) = (tab.bounding_box(css(".proposal")), tab.bounding_box(css(".offer-bar")))
  expect price.y >= 0.0 and price.y + price.height <= bar.y
  expect not tab.overflows_horizontally(css("html, .proposal, .offer-bar"))
}

test "a save that spends every turn of the term on asking prices opens" {
  var played = term.Term(132, has_fence: false), moves = List<Move>()
  while not played.is_over {
    theirs = played.playground.hand(:classmate(:priya))
    gets = Bundle { stickers: stickers.all_stickers.filter(it => theirs.loose_copies(it) > 0)[..4] }
    move: Move = if played.turns_left > 0 { :ask_price(:priya, gets) } else { :ring_bell }
    played.play(move)
    moves.push(move)
  }

  expect played.times_asked.sum() == 15 * 3 * 4
  expect resume(132, moves, has_fence: false)
    .has_text(css(".most-wanted"), " {played.times_asked.max() else 0} times.")
}

test "Priya stops saying that you need Fluffalo once she's seen you get it, and her offer warns" {
  tab = first_monday(132)
  ask_price(tab, "mabel", ["Fluffalo"])
  next_day(tab)
  talk_to(tab, "priya")
  terms = "Priya's offer: you give Quadropus, Bubblub and Snorkeel for Fluffalo."
  expect tab.texts(css("q")) == ["My notes say that you need Fluffalo."]
    and proposed(tab) == [terms]
  talk_to(tab, "mabel")
  tab.click("Shake on it")
  talk_to(tab, "priya")
  expect tab.texts(css("q")) == ["I've been keeping a tally. What are you offering?"]
  expect proposed(tab) == [terms, "You already have Fluffalo."]
}

test "a price for a sticker that you have says so, and so does a fooled classmate's offer" {
  tab = first_monday(132)
  next_day(tab)
  ask_price(tab, "priya", ["Moonmoo"])
  expect proposed(tab)
    == ["Priya's offer: you give Quadropus for Moonmoo.", "You already have Moonmoo."]
  next_day(tab)
  expect tab.texts(css("q")) == ["My notes say that you need Moonmoo."]
  expect proposed(tab)[1..] == ["You already have Moonmoo."]
}

test "every offer names just those of its creatures that are in your album" {
  // Wren and Otto want little, so they name a price for most things.
  who = each(Classmate.wren, Classmate.otto)
  var warned = 0
  for number in 1..=12 {
    wanted = number % 4 + 1
    moves = moves_of(:ripper, number, has_fence: false)[..10]
    theirs = term.replay(number, moves, has_fence: false).playground.hand(:classmate(who))
    loose = stickers.all_stickers.filter(it => theirs.loose_copies(it) > 0)
    gets = Bundle { stickers: loose.sorted_by(it => -theirs.copies[it])[..wanted] }
    tab = resume(number, moves + [Move.ask_price(who, gets)], has_fence: false)
    talk_to(tab, who.name)
    if tab.count(css(".proposal")) == 0 { continue }
    stuck = album(tab)
    had = pictured(tab, ".proposal")[1].filter(name => stuck.has(name))
    expect proposed(tab)[1..]
      == if had.is_empty() { [] } else { ["You already have {words.listed(had)}."] }
    warned += had.size
    tab.close()
  }

  expect warned > 5
}
