# The Last Sticker

The Last Sticker is a collecting game for one player, and for anyone who has ever nearly finished a
sticker album. You have three weeks of school and a little pocket money to collect thirty invented
creatures, some of which are secretly rare. You can rip packets open, or swap with five classmates who
are working out which sticker you're desperate for. Finished pages earn points, and the last day
reveals the true rarities and your best and worst swaps.

## Running it

The game is a web page with no server, written in Stet. You need Stet, and Node 22.15 or later.

    stet run --watch    # serves the game at http://127.0.0.1:8080
    stet test           # runs the tests, some of which need Chromium
    stet prove          # proves the claims

## Your first day

A term's number fixes what's in every packet, so this day goes just as it's shown.

1. On the first screen, which is the cover, change the term number to 132, and start the term.
2. Press "Rip one open", then "Rip another" twice, and then "Done". Your album says "9 of 30".
3. Under "The infants want Rock Pool today", pick Clampire, Snorkeel and Bubblub, and press "Trade".
   You've turned three duplicates into a sealed packet. Rip it open, and it says "3 new!" Press "Done".
4. You're already talking to Priya. Pick Pearrot under "You give" and Fluffalo under "You get", and
   press "Offer". She says "Close, but I've done the sums.", and wants Pearrot and Mushgrump for it.
   Press "Shake on it".
5. Choose Wren. Pick Acornet under "You get", pick nothing to give, and press "Ask their price". Wren
   wants two Quadropus. Recess is now over, but a handshake takes no time, so press "Shake on it".
6. Press "Next day". It's Tuesday, your album says "14 of 30", and Hedgerow has "1 to go".

## The rules

### The album and the term

The album has five pages of six creatures. Your first copy of a creature goes in the album, and any
others are **spares**. You can **peel** a sticker out of the album to swap it, until its page is
finished. Pressing a gap in the album takes you to someone who could fill it.

A term has fifteen school days, each with a **recess** of 15 minutes. Four things take five minutes
each, and can't be done once recess is over. You can buy a packet, offer a classmate a swap, or **ask
their price**, which lets them choose what you'd give. Or you can trade spares at **the fence** with the
infants, who are the youngest children. Nothing else takes time. "Next day" rings **the bell**, which
ends the day.

A finished page earns 100 points, and 5 more for each day that's left. A full album earns another 200,
and lets you skip to the last day. Your classmates score in the same way.

The last day judges your swaps by their true gain. That values a sticker at 5p, 10p, 20p or 40p by its
odds, and a sealed packet at 40p. It allows nothing for finishing a page, so your worst swap may have
been worth making. The last day also counts each creature's copies, whoever has them, and names the
sticker that you kept asking for, in offers or by asking its price.

### Packets

You start with three packets, and get £1.20 each Monday. A packet of five stickers costs 40p, and each
classmate buys as many as you can afford. Packets that are still sealed when term ends are opened for
you, and unspent money is worth nothing.

A term's number fixes its rarities and everyone's packets, so friends can play the same one. A term is
**complete** if all thirty creatures are somewhere in the first twelve packets that you and each
classmate would open, as they are in 7,866 of the 9,999. The cover suggests a complete term at random.
If you type any other, it warns that some creature may never turn up, without saying which or how many.

### Your classmates

Priya, Dex, Mabel, Otto and Wren know each other's stickers, your spares and how many sealed packets
you have. They don't know the rest of your album or the true rarities, so they judge a sticker's worth
by how often they've seen it. Each has a **margin**, which is the least profit that they usually want
from a deal.

A classmate who refuses your offer, or is asked their price, **suspects** that you need what you asked
for, and it gets dearer. They say that you need a sticker only while they suspect it. A **decoy** is a
sticker that you ask for without needing it, which spreads the suspicion more thinly.

A suspicion ends when you get the sticker in a swap, put it in a new offer to that classmate, or they
see it in your spares one morning. Handing it over as part of their own offer doesn't end it.

After the bell, classmates gossip, which spreads a suspicion and can bring one back. Then they swap
with each other on **the bus** home, and overnight all but Priya forget a little.

### Making an offer

You put an offer together on **the mat**, which has a pile for you and one for the classmate. Each side
of a swap has one to four things, which are stickers or sealed packets, and no creature can be on both
sides. They take any offer that gains them their margin, judged after seeing what you hold out.

You can ask for only one of each creature, but you can give several, and each copy counts as a thing.
You can pick all your spares of it, and also the album's copy if they lack it and it can be peeled. The
+ and − under a sticker add and take back one copy, and pressing a picked sticker takes them all back.
The mat is cleared each day.

### A classmate's own offer

A classmate may come to you in the morning with what they suspect you need. They may refuse your offer
and ask for one more thing, which is a **counteroffer**. Or they may name a price when you ask. Each
time, they pick through your sealed packets and spares, passing over any creature that you'd be
getting, and they offer nothing if that doesn't pay.

"Shake on it" takes their offer, and can't be refused. So does an offer on the mat that gives all that
they asked and wants no more for it, and its button reads "Offer free". While their offer is on show,
there's time left and you've picked nothing to give, the mat's hint is to shake on it or make your own.

Their offer is **withdrawn** when the day ends, you make them a different one or you ask their price.
Until then it **lapses** whenever you can't pay it or it no longer gains them their margin, and it can
come back. A line in its place says "Priya's offer has lapsed.", for a counteroffer too.

### Asking a price

While you've picked something to get and nothing to give, the mat's button reads "Ask their price".
Your picks stay on the mat. The classmate takes one thing at a time, whichever they'd like best, until
that gains them their margin, or they have four, or there's nothing left to pick.

If they'd gain anything by what they picked, that's their price. If not, they say that it isn't enough,
or that you've nothing to tempt them if there was nothing to pick. Whatever the answer, the time is
spent and they remember what you asked for.

A price differs from their other offers in two ways. One that was short of their margin from the start
lasts while it gains them anything. And a price never includes your album's copy, so it lapses if you
part with a spare that it needs, where another offer would stay and peel that copy.

### The fence

Each day the infants bring one sealed packet, which doesn't carry over. They want one spare each of
three different creatures from that day's page, which is Rock Pool on Mondays, and then Hedgerow, Attic,
Lunchbox and Night Sky. Each page shows its weekday.

You choose the three. A trade costs no money and is never refused, and the packet is like any other.
The infants keep what they get, and all five classmates count those stickers as seen, but no suspicion
changes and no offer is withdrawn. A trade isn't a swap, so it's never your best or worst, though the
last day counts everyone's packets from the fence.

Whenever you could trade, a link under "Next day" brings the fence into view. Otherwise the fence says
that the packet has gone, or else how many creatures you're short, or else that recess is over. While
the packet is there, the mat's "You get" side marks each creature from today's page of which you have
just one.

If the packet is still there at the bell, even the last, a classmate may take it before the gossip and
the bus. Each considers the three spares that gain them most, with ties going to the earliest in the
album, and is willing if that gains their margin. It goes to whichever of those has had the fewest from
the fence, and then to the first of Priya, Dex, Mabel, Otto and Wren. The next morning's news says so.

### Warnings

A warning never stops you from pressing a button.

- The mat and a classmate's offer warn you if they'd peel a sticker out of your album.
- A classmate's offer names any of its creatures that you already have. That happens if you've fooled
  them, or have got the sticker elsewhere since, and the offer still stands.
- The mat warns you if its button would withdraw the offer of the classmate you're talking to. It says
  nothing of anyone else's, so "Offer free" may end one unwarned.
- "Trade", "Shake on it" and both buttons that rip a packet name everyone else whose offer would lapse,
  in the order that they stand in the yard. A rip's warning goes only by how many packets would be
  left, so a packet that finishes a page may end an offer unwarned.

A button that makes a move ignores any click, tap or key for half a second after one that counted, so a
double click makes one move at most. "Skip to the last day" needs no such pause, since its first press
ends the term. The + and − under a sticker count every click.

### Saving

The game is saved in the browser after every move. Tabs share it, and one that has fallen behind
catches up in place of making your move. If the save can't be read, the cover says so until you start
a new term.

"New term", "Play a new term" and "Try this term again" all ask first. If another tab has moved on by
the time that you agree, its game is left alone.

While the game on show isn't saved, a line at the top says so, and can't be dismissed. The next move
that there's room for saves it all. If another tab saves first, this one drops what it couldn't save
and catches up, with a notice that stays until you dismiss it. An erased or damaged save is nothing to
catch up with, so the unsaved game plays on.

A term that was saved before the game had a fence plays to its end without one, and the page doesn't
mention it. Every term that's started now has the fence, including by "Try this term again".

## Limits

- The page needs a window about 363 pixels wide on Wednesdays, when the date is longest, and about 350
  on other days. A narrower one scrolls sideways.
- A complete term can still keep a creature out of your reach, since its only copy may go straight into
  a classmate's finished page. If you only ring the bell in term 13, nobody ever has a Snorkeel to swap.
- About one time in four that you ask the price of a missing sticker, your spares aren't enough.
- A browser that's killed may lose the last minute of moves.
- On a phone, the notice about another tab covers the Offer button until it's dismissed.
- The page is always light, like paper. In dark forced colors, a large tile's name disappears once it's
  picked.
- Stet's pages are experimental. This one has been tried only in Chromium, and with no screen reader.

## What is proved

Stet proves these for every term and every order of moves. Apart from the last, they're about the rules
alone, and not about the page that draws them.

- **Stickers enter play only through packets.** You, your classmates and the infants always hold
  exactly what has come out of opened packets.
- **Packet odds never depend on what you're missing.** A packet's contents depend only on the term's
  number, who opens it and how many they've opened before. The sheet that packets are cut from has each
  sticker as often as its rarity says.
- **You get what you pay for,** and never spend more than your pocket money. After your first three,
  packets reach you only from the shop, the fence or a swap.
- **The cover suggests only complete terms.** Each number that it draws is checked, and drawn again if
  it fails.
- **A swap never creates or destroys a sticker or a packet.** It keeps to the limits on each side, moves
  just what the deal says, and touches nobody else. A refusal or asking a price moves nothing, nobody
  loses a finished page, and nothing of yours is taken overnight.
- **A classmate makes only a deal that they gain by,** going by what they then believe, whether it's
  with you, on the bus or at the fence. They never give something for nothing, or refuse a legal offer
  that gains their margin. They settle for less only on a price, and only if they could pick no more.
- **Classmates have to work your secrets out.** The true rarities and the rest of your album make no
  difference to their answers, offers and trades, or to what they learn from those. Nobody looks into a
  sealed packet, learns from your opening one, or suspects a sticker that you haven't asked for.
- **Asking a price gets the right one of its three answers,** given what they picked. It's counted, and
  replaces nobody else's offer. You can shake on a price at once, and it never takes your album's copy.
- **The fence keeps to its terms.** It gives at most one packet a day, for just the three spares that it
  should, and never refuses you if you can pay in time. It gives a reason just when you can't trade.
  A trade changes no album or suspicion, withdraws no offer and isn't recorded as a swap. A classmate
  trades only at the bell, for their margin, and never ahead of a willing one who has had fewer.
- **The mat never holds more copies than you may give,** and drops only those that you no longer can.
  All that it holds is in the pile, and its button offers exactly that.
- **The warnings that an offer would be withdrawn or lapse come just when the rules above say.** Working
  out a lapse never looks into a sealed packet, or at a rarity.
- **Time and points are counted as above.** The last bell leaves no packet sealed, and more points
  always mean a better place.
- **Your best and worst swaps are really yours.** Each swap that you make is recorded, no other is put
  down to you, and none gained more than the best or less than the worst.
- **Any save that can be read replays without crashing,** whatever moves are in it. The proof leaves out
  the case in which a classmate has seen more than 2^56 stickers.
- **No control throws a term away unless you've said yes to a question,** and every move but skipping to
  the last day goes through the guard against a double press.

## What is only tested

- Tests check that packets are cut evenly from the sheet, and the values that your swaps are judged by.
- They check what a classmate thinks things are worth, how suspicion changes that, and when and for what
  a classmate makes a morning offer, a counteroffer or a swap on the bus.
- They compare what a classmate picks for a price, and for the fence, with plain models over whole
  terms. That covers who is willing at the fence, and how ties go.
- They check that your album's gaps make no difference across a whole night, since the proofs leave out
  the gossip, the forgetting and the shopping.
- They check that each classmate buys as many packets as you can afford. Only the class's total and each
  one's three shopping days a week are proved.
- They check that meeting a classmate's offer on the mat counts as a handshake.
- They guard saved games against a change to the rules. A hundred scripted terms, half of them with the
  fence, have to come out as recorded, and so do the rarities and first packets of all 9,999.
- They check saving, with two tabs and a storage that's filled, freed and damaged at random. That
  includes that no control changes a game that its tab hasn't shown.
- They check that the guard against a double press works, by double clicking each control that saves.
- They check all that the page shows and how it responds, including the first day above, what classmates
  say, where each warning goes, the keyboard, and a sample of screens from 360 to 1920 wide. The page
  isn't proved not to crash.

## The code

- site/src/rules has the game and its claims, with no vars or views. Start with term.stet, which has the
  moves and what's always true of a term. Each of its parts in term/ has one subject, and
  term/secrets.stet proves that classmates go only by what's in on_show.stet.
- In the same folder, playground.stet is the only place where a sticker can move, and mind.stet is what
  a classmate believes. haggling.stet is how they come up with deals, and explains the code's words for
  those. The code calls a classmate's own offer a proposal.
- site/src/saving.stet saves a term as its number, your moves and whether it has the fence. game.stet
  replays the moves, skipping any that aren't legal, so a change to the rules changes the games that
  people have saved. draft.stet has the offer on the mat, and app.stet has the claims about the page.
- site/src/views has the screens, and site/src/art has the SVG. Any new button that makes a move has to
  use the guard in views/presses.stet.
- Tests are beside their subjects. The page's tests share site/src/helpers.tests, and rules/players.tests
  has scripted players. A test's term has the fence unless it says `has_fence: false`.

The page uses Stet's look, icons, tabs, dialogs, toasts, tooltips and data tables. It leaves out
extra/sortable, since the things in a swap have no order, and a tap picks a sticker more quickly than a
drag.
