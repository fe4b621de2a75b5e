# Reviews

## 2027-01-09, of commit 4936789

One bug was found, and it's a rare one. No proved rule was seen to fail.

### The bug

**After a failed save, a tab can stop saving for good, and give no further warning.** Seen on the built
site in Chromium, with its storage really full.

1. Start term 132, and open the page in two tabs, A and B. Fill the site's storage.
2. In A, rip a packet open. It says "Your changes couldn't be saved on this device". Dismiss that.
3. Free the storage. In B, buy a packet, which is saved.
4. In A, press "Next day" four times, and then reload.

A should catch up with B at its first press and say so, since README.md says that the game is saved
after every move, and that a tab that has fallen behind catches up in place of making your move. If it
can't, it should say that these moves aren't being saved.

Instead, A plays on to Friday with no message, and saves none of it, though there's room. The reload
goes back to Monday and 0 of 30. If B makes no move in step 3, A saves everything at its next move.

### For the owner to decide

README.md allows each of these, but each could hurt a player. Unless it says otherwise, it's the first
Monday, with the three starting packets open.

1. **A suggested term can still keep a creature out of reach.** A term is "complete" even if the only
   copy goes straight into a classmate's finished page. In term 13, just ring the bell each day.
   Snorkeel says "Nobody has one to swap" on all fifteen, since Dex's one copy finishes his page as he
   opens it. Your own first is in your 21st packet. A scripted player who bought, asked prices and used
   the fence had such a creature in 115 of the 786 complete terms up to 1000. Other play might free
   some of them. Should the cover leave these terms out too?
2. **The fence can end a price that you paid five minutes for, with no warning.** In term 132, ask
   Priya's price for Bumblebear, which is Quadropus and Bubblub. Give the infants Clampire, Snorkeel and
   Quadropus. Her offer is gone, and neither the fence nor she says why. Should the fence warn, as the
   mat does?
3. **An offer can vanish while you can still pay it.** In term 296, Dex's price for Thistlehog is
   Snorkeel. Give the infants Clampire, Snorkeel and Jellybrella. You still have a spare Snorkeel, but
   his offer has gone, since he now thinks it commoner. A swap does the same: in term 42, ask Mabel's
   price for Snorkeel and Otto's for Bubblub, and shake on Otto's. Mabel's price of one Drizzlamb is
   gone, though you have two spare. Should a price hold for the day while they'd gain anything by it?
4. **About one ask in four gets no price,** where the ticket says that whatever they pick is their
   price. In term 132, Dex says that your spares are "not enough" for Drizzlamb. The five minutes are
   spent, and he remembers. It was 14,010 of 52,768 asks for one missing sticker, in terms 1 to 1500.
   SPEC.md rules out a deal that he'd lose by, so the two conflict. Is this the answer that you want?
5. **A double click on "Buy a packet" buys two,** for 80p and ten minutes, with no way back. "Next
   day" and Offer ignore the second click. Should the shop?

### Tried, with no fault found

- 120 whole terms of random clicks on the built site. After each move, the album, bag, money, time,
  points and warnings were compared with what the page had said would happen. So were the last day's
  totals, and the last day after a reload.
- Whether "not enough" is ever untrue, against every bundle of up to four spares, in 23,201 such
  answers early and late in the term.
- Double clicks and double taps where "Shake on it" lands under "Ask their price", and on "Rip one
  open".
- Full storage in one tab, a save that's cut short, saves with impossible moves, and odd term numbers.
- The last day with 26 swaps, at 360 wide and sorted at 1280. Tabbing through the mat under its sticky
  bar. A move on day 15 takes about 20 ms.

Not tried: any browser but Chromium, a screen reader, and a browser that's killed.

## 2027-01-09, second review, of commit a5a77ea

The code is the same as in the review above, whose bug and questions are still open. This one looked
elsewhere, and found one small bug. No proved rule was seen to fail. Each case was seen on the built
site in Chromium. Unless it says otherwise, it starts on the first Monday of term 132, with the three
starting packets open.

### The bug

**A classmate goes on saying that you need a sticker after watching you swap for it.**

1. Ask Mabel's price for Fluffalo, and press "Next day". Mabel and Priya both offer you Fluffalo.
2. Shake on Mabel's offer, and go to Priya.

Priya should no longer say that you need it, since README.md says that a suspicion "ends when you get
the sticker in a swap". She hasn't been fooled, and her thought bubble has rightly gone.

Instead she says "My notes say that you need Fluffalo", over her offer of it for Quadropus, Bubblub and
Snorkeel. The offer may stand by the rules, but nothing on it says that you have one now. Shaking on it
costs three spares for a duplicate. A scripted player who asks prices was left with such a morning
offer in 52 of terms 1 to 300.

### For the owner to decide

1. **Should an offer say that you already have its sticker, or lapse?** This is the offer in the bug
   above. It would still cost you three spares if Priya's words were mended.
2. **Asking a price lets you sell a classmate the very sticker that they think you need.** Dex says
   that your spares are "not enough" for Snoozanova. Start again, and first ask his price for Pearrot
   twice, though you have it spare. Now his price for Snoozanova is that one Pearrot, and after you hand
   it over he still "is sure you need Pearrot". He refuses the same swap if you put it as an offer.
   README.md allows this, but he has just picked it out of your spares. Should that end his suspicion?
3. **Opening a packet can end a price that you paid five minutes for, with no warning.** With no packet
   opened, Dex's price for Snorkeel is two sealed packets. The mat still says "Rip your packets open to
   get started". Rip two, and his offer is gone. A double click on "Rip another" also opens two, so it
   can take a packet that you meant to keep. Should the bag warn, as the mat does?
4. **One tap erases the last day for good.** "Try this term again" and "Play a new term" don't ask
   first, as "New term" does. With a full album on day 15 (tried in term 40, at 412 by 915), "Try this
   term again" appears under the top edge of "End the term". A quick double tap is ignored, but two taps
   about half a second apart went straight to a new Monday, and the results were lost. Should they ask?

### Tried, with no fault found

- Old saves. 80 whole terms were played by random clicks on builds from before the fence (6cadf31) and
  before asking a price (e5285cf). Each save gave the same last day on today's build. Only three of
  their moves were trades of yours at the fence.
- A tab of either older build, left open beside today's. It didn't overwrite the newer game.
- The Back button, a browser that's restarted, and blocked storage, which gets a warning. A browser
  that's killed lost moves that were 8 seconds old and kept those of 65, as README.md allows.
- What lies under the second half of a double click on "End the term", "Skip to the last day" and the
  dialogs' buttons, in windows from 360 to 1920 wide. Quick double presses of "End the term", "Skip to
  the last day" and "Got it" did no harm.
- The odds. In 3.6 million stickers across all 9,999 terms, each rarity came about as often as the last
  day says, and each creature was legendary about equally often.
- Ripping, asking, shaking and choosing at the fence by keyboard alone. Dark mode, a phone on its side,
  and a last day with 29 swaps.

Two blemishes: the page is 353 wide at its narrowest, so it overflows a 320 phone, and in dark forced
colors the name on a large tile disappears once it's picked.

Not tried: any browser but Chromium, and a screen reader.
