# The Last Sticker

A collecting game for one, as a web page with no server. You have three weeks of school and a little
pocket money to fill an album of thirty invented creatures, some of which are secretly rare. Rip
packets open, or keep them sealed to swap. At recess, offer bundles to five classmates, who count the
spares going round, remember what you ask for, and gossip, or trade spares with the infants at the
fence. The last day reveals the true rarities, and your best and worst swaps.

    stet run --watch    # serves it at http://127.0.0.1:8080, and needs Node 22.15 or later
    stet test           # some of the tests need Chromium
    stet prove

It's written in Stet, whose pages are experimental. It has been tried only in Chromium.

## Playing

Rip your packets open, choose a classmate, pick something from each pile and press Offer. Or pick only
what you want, and ask their price. Under each sticker of yours, + and − add and take back one copy,
and pressing a picked sticker takes them all back. A gap in your album leads to whoever could fill it.

The game is saved in the browser after every move. Tabs share it, and one that has fallen behind
catches up in place of making your move. A browser that's killed may lose the last minute of moves. If
the save can't be read, the cover says so until you start a new term.

While the game on show isn't saved, a line at the top says so, and can't be dismissed. The next move
that there's room for saves it all. If another tab saves first, this one drops what it couldn't save
and catches up, with a notice that stays until you dismiss it. A save that's erased or damaged is
nothing to catch up with, so the unsaved game plays on.

- You start with three packets, and get £1.20 each Monday. A packet of five costs 40p.
- Recess lasts 15 minutes. An offer takes five, and so does asking a price, buying a packet or trading
  at the fence. Opening a packet is free, and so is taking a classmate's own offer. That lasts while it
  suits them and you can pay, until the day ends, you make them a different one or you ask their price.
  The mat warns you whenever its button would do that.
- An offer of yours that meets their price, by giving all that they asked and wanting no more for it,
  counts as taking theirs. So it's free, and can't be refused.
- The fence's button, "Shake on it" and both buttons that rip a packet name everyone else whose offer
  that press would end, in the yard's order. They block nothing. A rip's warning goes only by how many
  packets would be left, so there's none if a packet ends an offer by finishing a page.
- An offer that has lapsed says so in its place, until it comes back, you make that classmate an offer
  or ask their price, or the day ends. While their offer is on show, there's time left and you've picked
  nothing to give, the mat's hint is to shake on it or make your own.
- Each side of a swap has one to four things. A sticker can be peeled out of an album until its page
  is finished.
- You can give several of one creature, and each copy counts as one thing. You can pick all your spares
  of it, and the album's copy too if the classmate lacks it and your page isn't finished. You can ask
  for only one of each.
- No creature can be on both sides of a swap. A classmate who comes to you, or makes a counteroffer,
  picks through your other spares, and proposes nothing if that doesn't pay. One who's been fooled
  may still offer you a sticker that you have, and an offer stands if you get its sticker elsewhere. So
  any offer of theirs names the creatures in it that you already have.
- A classmate says that you need a sticker only while they suspect it.
- A refusal raises the price of what you asked for, and word spreads overnight. Decoys thin the
  suspicion out, and all but Priya slowly forget. It ends when you get the sticker in a swap, put it
  in a new offer to that classmate, or they see it in your spares one morning, though a rumor can
  bring it back. Handing it over as part of their own price doesn't end it.
- A page earns 100 points, and 5 more for each day that's left. A full album earns another 200.
- Classmates buy as many packets as you can afford, swap with each other on the bus, and score too.
- Packets that are sealed when term ends are opened for you. Unspent money is worth nothing.
- A double click or tap makes one move at most, since a button that makes a move ignores any press for
  half a second after one that counted. The + and − under a sticker count every click.
- "New term", "Play a new term" and "Try this term again" all ask first. If another tab has moved on by
  the time that you agree, its game is left alone.
- A term's number fixes its rarities and everyone's packets, so friends can play the same one.
- A term is complete if all thirty creatures are somewhere in the first twelve packets of the six
  collectors, as they are in 7,866 of the 9,999. The cover suggests only those, at random. You can type
  any other, and it warns that some creature may never turn up, without saying which or how many.
- A swap's true gain prices a sticker at 5p, 10p, 20p or 40p by its odds, and a sealed packet at 40p.
  It gives nothing for finishing a page, so your worst swap may have been worth making.

### Asking a price

- While you've picked something to get and nothing to give, the Offer button reads "Ask their price".
  Your picks stay on the mat. It works in every term, with or without the fence.
- They remember what you asked for, as after a refusal, and it counts in the last day's "You asked for".
- Then they pick through your spares and sealed packets, each time taking what they'd like best, and
  passing over any creature that you asked for. They stop once it gains them their margin, or they have
  four things, or there's nothing left to pick. That's their price, and it shows as their offer.
- If there was nothing to pick, they say that you've nothing to tempt them. The time is still spent,
  and they still remember.
- **If what they picked would gain them nothing, they name no price,** and say that it isn't enough.
  The ticket would have it be their price, but a classmate accepts only a deal that it gains by.
- A price that gains them something, but less than their margin, is still their price. It lasts while
  it gains them anything. Any other lasts while it gains them their margin, as all their offers do.
- A price never includes your album's copy. So it lapses if you part with a spare that it needs, even
  at the fence, where a morning offer or a counteroffer would stay and warn you of peeling.

### The fence

- Each day the infants bring one sealed packet, which doesn't carry over. They want one spare each of
  three different creatures from that day's page: Rock Pool on Mondays, then Hedgerow, Attic, Lunchbox
  and Night Sky. They never take an album's copy or a packet, and they keep what they get.
- You choose the three. It costs no money, is never refused and withdraws nobody's offer, though an
  offer lapses if you can no longer pay it or it no longer suits them. The packet goes into your bag,
  and is like any other. If you can't trade, the fence says that the packet has gone, or else how many
  creatures you're short, or else that recess is over.
- Whenever you could trade, a link under "Next day" says so, and brings the fence into view.
- If the packet is there at the bell, even the last, a classmate may take it before the gossip and the
  bus. Each considers the three spares that gain them most, with ties going to the earliest in the
  album, and is willing if that gains their margin. Of those, whoever has had the fewest from the fence
  gets it, and then the first of Priya, Dex, Mabel, Otto and Wren. The next morning's news says so.
- Whoever trades, all five classmates count the three stickers as seen. No suspicion changes.
- Each album page shows its weekday. While the packet is there, the mat's "You get" side marks each
  creature from today's page of which you have just one.
- The last day counts everyone's packets from the fence. These trades aren't swaps, so they're never
  your best or worst. The count under a creature includes the infants' copies.
- A term that was saved before there was a fence plays on to its end without one, and the page doesn't
  mention it. Every term that's started now has it, including by "Try this term again".

## The rules that it keeps

These are proved. The claims are in site/src/rules, and `Term` and `Term.play` in term.stet are the
place to start. Apart from those at the top of site/src/app.stet, the proofs stop at the rules: that
the page follows them, draws them and saves your game is only tested.

Stickers and packets:

- **Stickers enter play only through packets.** The six collectors and the infants, between them,
  always hold exactly the stickers that have come out of opened packets.
- **Packet odds never depend on what you're missing.** A packet's contents depend only on the term's
  number, who opens it, and how many they've opened before. The sheet that packets are cut from has
  each sticker as often as its true rarity says.
- **You get what you pay for.** Each purchase costs 40p and puts one sealed packet in your bag, and you
  never spend more than your pocket money. Apart from your first three, packets reach you only from the
  shop, the fence or a swap.
- **The cover suggests only complete terms,** and warns of all the others. Each number that it draws is
  checked, and drawn again if it fails. Complete doesn't mean that you can fill your album, since a
  creature's only copy may go straight into a classmate's finished page.

Swaps:

- **A swap never creates or destroys a sticker, or a sealed packet.** Both sides give and get what the
  deal says, and nobody else is touched. A refused offer moves nothing, nobody loses a finished page,
  and nothing of yours is taken overnight.
- **No creature is on both sides of a swap,** or of one that a classmate proposes to you. So you end up
  with more of each sticker that you swap for. Each side has one to four things.
- **A classmate accepts only a deal that they gain by,** going by what they then think their album and
  trading stock are worth. That covers your offers, their offers, their prices and swaps on the bus.
  They never give something for nothing.
- **They take any legal offer that gains them their margin,** which is the least profit that they
  usually want. They judge that after seeing what you hold out. They settle for less only on a price
  that you asked for, and only if they could pick nothing more when they named it.
- **Classmates have to work your secrets out.** They know each other's hands, your spares and how many
  sealed packets you have. The true rarities and the rest of your album make no difference to their
  answers, prices and offers, to their trades at the fence and on the bus, or to what they learn from
  those. Nobody looks into a sealed packet, and opening yours doesn't change what anyone believes.
  Nobody ever suspects that you need a sticker that you haven't asked for.
- **The mat never holds more copies of a creature than you may give.** If your hand changes, it drops
  only the copies that you can no longer give. All that it holds is on show in the pile, and its button
  offers exactly that.
- **The mat warns you whenever its button would withdraw that classmate's own offer,** and at no other
  time. It doesn't warn that a swap may end another classmate's.
- **The fence and "Shake on it" warn of just the other offers that they'd end.** A rip warns of just
  those that want more packets than you'd have left, and those do end. Working out these warnings never
  looks into a sealed packet, or at a rarity.

Asking a price:

- **Asking moves no sticker, packet or money.** It replaces that classmate's offer and nobody else's,
  and counts in the last day's "You asked for".
- **You always get one of three answers.** If you have no packet, and no spares except of what you
  asked for, you've nothing to tempt them. Otherwise they pick. If they'd gain by their picks, that's
  their price, and you can shake on it at once. If not, they say that it isn't enough.
- **A price never includes your album's copy,** however your hand has changed since you asked. "Shake
  on it" then takes nothing out of your album.

The fence:

- **The infants give at most one packet a day,** and only for spares of three different creatures from
  that day's page. They keep those for good. No album loses a sticker to them, no suspicion changes,
  and the trade isn't recorded as a swap. A term without the fence never has such a trade.
- **The fence never refuses you** while the packet is there and you have the time and the three spares.
  You hand over just the three that you chose. It says why whenever you can't trade, and only then.
- **Trading there doesn't itself withdraw a classmate's offer, but the offer may still lapse.** You may
  no longer be able to pay it, or they may stop wanting your stickers once they've seen those three.
- **A classmate trades at the fence only at the bell, and only if that gains them their margin,** by
  what they believe before the gossip and the bus.

The term:

- **Time.** An offer, asking a price, a purchase or a trade at the fence takes five minutes, and can't
  be done once recess is over. Nothing else takes time, including taking a classmate's own offer. Only
  the bell starts a new day, and the last bell ends the term with no packet still sealed.
- **Points.** Every finished page scores, by the day on which it was finished, and no other page does.
  The figures are those under Playing. More points always mean a better place.
- **Your best and worst swaps are really yours.** Every swap that you make is recorded, and no other is
  put down to you. None of them gained more than the best, or less than the worst.
- **No control throws a term away unless you've said yes to a question.** Any other save that a control
  asks for adds moves to the game that it saw, or starts one from the cover. That it then saves only
  over that game, and catches up with another tab otherwise, is only tested.
- **Any save that can be read replays to its end without crashing,** whatever moves are in it. The
  proof leaves out one case, in which a classmate has seen more than 2^56 stickers. The rest of the
  page isn't proved not to crash.

These are only tested.

- That a packet is cut evenly from the sheet, and the prices that your best and worst swaps go by.
- What a classmate thinks each thing is worth, and how that responds to what they see and hear. This
  includes that a refusal, or asking a price, makes the sticker dearer.
- The prices in counteroffers, morning offers and bus swaps, and when they're made.
- What a classmate picks when you ask their price, and that they stop once it gains their margin. This
  is compared with a plain model before every move of twenty terms at which there's time to ask.
- Which three spares a classmate considers for the fence, and so who is willing, and how ties go. These
  are compared with a plain model at every bell of 45 terms. That the packet goes to one of the willing
  who've had the fewest is proved.
- That your album's gaps make no difference across a whole night. The proofs cover the fence, each bus
  swap and the morning's offers, but not the gossip, forgetting and shopping between them.
- That each classmate ends the term having bought as many packets as you can afford. The class's total
  is proved, and so is that each has three shopping days a week, with one packet on each.
- That an offer which meets a classmate's price is taken as a handshake. That they gain by it is proved.
- That fifty scripted terms without the fence, and fifty with it, come out exactly as they did, so that
  saved games don't change unnoticed. That an older save has no fence, and a new term has one.
- Which reason the fence gives, the marks on the mat, the link to the fence, and that the fence fits
  windows from 360 wide.
- That all 9,999 terms keep their rarities and everyone's first twelve packets.
- That the cover and the mat show what those rules say, that the mat's buttons stop at four things and
  at one of each that you ask for, and that the offer which is saved is the one on show.
- That the last day's list shows every sticker and packet in your swaps whole, in windows from 360 to
  1920 wide, with no scrolling sideways and no box of its own to scroll.
- That a classmate names only the sticker that they suspect, after every move of forty terms, and that
  an offer names the creatures that you already have.
- That each warning is beside its own button, in the yard's order, and that an offer says that it has
  lapsed just when it has. These are compared with what pressing the button does, on drawn days.
- That a double click on each control saves just what one click does, and that presses a second apart
  each count. It's proved that every move but skipping to the last day is first let through by a guard
  against double presses, but not that the guard is right.
- That no control changes a game that its tab hasn't shown, and that each day starts with a clear mat.
- That the keyboard can reach whatever a tooltip says.
- That each of two tabs shows the saved game or says that it doesn't, and saves again once there's room,
  as the storage is filled, freed, damaged and written to at random.
- Saving, and all else that the page draws.

## The code

- site/src/rules has the game, with no vars or views. playground.stet is the only place where a
  sticker can move, mind.stet is what a classmate believes, haggling.stet is how they come up with
  prices, and term.stet runs the days. fence.stet has the infants' price, and who meets it at the bell.
  on_show.stet is all that a classmate can see, and secrets.stet has the proofs that they go by nothing
  else. lapses.stet says whose offers have lapsed, and whose a move would end.
- site/src/game.stet saves a term as its number, your moves and whether it has the fence, and replays
  the moves, skipping any that aren't legal. So a change to the rules changes the games that people
  have saved. draft.stet has the offer that you're putting together, and rules/pile.stet has what may
  go into it.
- site/src/views has the screens, and site/src/art the SVG. presses.stet has the guard against a double
  press, which any new button that makes a move has to use.

The page uses Stet's look, icons, tabs, dialogs, toasts, tooltips and data tables. It leaves
extra/sortable, since a bundle has no order, and a tap picks a sticker more quickly than a drag. It's
always light, like the paper that it imitates.
