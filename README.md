# The Last Sticker

A collecting game for one, as a web page with no server. You have three weeks of school and a little
pocket money to fill an album of thirty invented creatures, some of which are secretly rare. Rip
packets open, or keep them sealed to swap. At recess, offer bundles to five classmates, who count the
spares going round, remember what you ask for, and gossip. The last day reveals the true rarities, and
your best and worst swaps.

    stet run --watch    # serves it at http://127.0.0.1:8080, and needs Node 22.15 or later
    stet test           # some of the tests need Chromium
    stet prove

It's written in Stet, whose pages are experimental. It has been tried only in Chromium.

## Playing

Rip your packets open, choose a classmate, pick something from each pile and press Offer. A gap in
your album leads to whoever could fill it. The game is saved in the browser after every move.

- You start with three packets, and get £1.20 each Monday. A packet of five costs 40p.
- Recess lasts 15 minutes. An offer takes five, and so does buying a packet. Opening one is free, and
  so is taking a classmate's own offer, which lasts until the day ends or it stops suiting them.
- Each side of a swap has one to four things. A sticker can be peeled out of an album until its page
  is finished.
- No creature can be on both sides of a swap. A classmate who comes to you, or makes a counteroffer,
  picks through your other spares, and proposes nothing if that doesn't pay. One who's been fooled
  may still offer you a sticker that you have.
- A refusal raises the price of what you asked for, and word spreads overnight. Decoys thin the
  suspicion out. It ends when a classmate sees you with the sticker, and all but Priya slowly forget.
- A page earns 100 points, and 5 more for each day that's left. A full album earns another 200.
- Classmates get as many packets as you can afford, swap with each other on the bus, and score too.
- Packets that are sealed when term ends are opened for you. Unspent money is worth nothing.
- A term's number fixes its rarities and everyone's packets, so friends can play the same one. In some
  terms a sticker never turns up, and no album can be filled.
- A swap's true gain prices a sticker at 5p, 10p, 20p or 40p by its odds, and a sealed packet at 40p.
  It gives nothing for finishing a page, so your worst swap may have been worth making.

## The rules that it keeps

These are proved, for calls that don't panic. The claims are in site/src/rules.

- **Stickers enter play only through packets.** For each creature, the copies that all six collectors
  hold always equal the copies in the packets that have been opened.
- **A swap never creates or destroys a sticker,** or a sealed packet. Your stickers change by just
  what the deal says, a refused swap moves nothing, and no swap unfinishes a page.
- **A classmate accepts only a deal that it gains by.** If a swap changes a classmate's hand, its own
  estimate of its album and its trading stock, added together, goes up. That covers your offers, its
  offers and swaps between classmates. Whatever it believes, it never gives something for nothing.
- **No swap has the same creature on both sides,** whether it's one that a classmate proposes to you
  or one that anybody makes. So you end up with more of each sticker that you swap for.
- **Packet odds never depend on what you're missing.** A packet's contents depend only on the term's
  print run, who opens it, and how many they've opened before. No move changes the print run.
- The packets that you've bought never cost more than the pocket money that you've had.
- The swaps picked as best and worst are yours. None of yours gained more than the best, or less than
  the worst.

These are only tested.

- That packets follow the odds that the last day shows, and the prices that swaps are judged by.
- That classmates do accept good deals, and how their estimates respond to what they see and hear.
- The prices in counteroffers and pitches, and when they're made.
- The time in a recess, getting one packet for each purchase, and points.
- That the last day's list shows every sticker and packet in your swaps whole, in windows from 360 to
  1920 wide, with no scrolling sideways.
- Saving, and all else that the page draws.

## The code

- site/src/rules has the game, with no vars or views. playground.stet is the only place where a
  sticker can move, mind.stet is what a classmate believes, and term.stet runs the days.
- site/src/game.stet saves a term as its number and your moves, and replays them, skipping any that
  aren't legal. So a change to the rules changes the games that people have saved. draft.stet has the
  offer that you're putting together.
- site/src/views has the screens, and site/src/art the SVG.

The page uses Stet's look, icons, tabs, dialogs, toasts, tooltips and data tables. It leaves
extra/sortable, since a bundle has no order, and a tap picks a sticker more quickly than a drag. It's
always light, like the paper that it imitates.
