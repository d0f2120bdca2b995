# Reviews

## 2027-01-09, at 86ce8eb

I drove the built page in Chromium with real key, mouse and touch events, and found one small bug.
I found none in the rules of a bite, the hints, sliding or links.

### Bug: typing a two-digit width wipes columns that should stay

- **Input:** Draw this at 13 by 3. Tab to Columns, and type `12`.

      @ . . . . . . . . A B C D
      . . . . . . . . . E F G H
      ^ . . . . . . . . . . . .

- **Right answer:** Only column 13 goes, so the rows end in A B C and E F G, and one Undo brings
  back D and H. README.md says that resizing cuts at the right, and that a resize is one change.
- **What it did:** The draft is 12 wide, but columns 11 and 12 are moss, so B, C, F and G are gone,
  with no message. One Undo gives a board of 10 columns, and it takes a second to get the letters
  back. After a reload they're lost for good. Typing `11` wipes column 11 in the same way.

### For the owner to decide

I saw each of these. README.md allows them all, but they could hurt or surprise a player.

1. **A second tab can wipe a level's bites and hints.** A new tab opens the level that was last
   open, so two tabs on one level is easy to come by. Open Packed Lunch and then a second tab. In
   the first, take four hints and two bites. Press Hint once in the second, and reload the first: it
   has Bites 0 and Hints 1. Should a tab catch up before it moves?
2. **"Edit a copy" can lose the draft for good.** It replaces the draft without asking, and after a
   reload there's nothing to undo. Should it ask, or should the last draft be kept?
3. **Share isn't offered after every slide, though the ticket asks for that.** Get home on Hop at 7
   by 3, and slide right: the page says "Your way home fails." That board has no way home, so a link
   would break the rule that every level has one. I'd keep this as it is.
4. **Hints spell the plurals of rude words.** With the row `F A R T S @ ~ ~ ~ ~ ^`, the second hint
   spells FARTS, though RAFTS is listed. BUTTS, DAMNS and SEXES are spelled too. None is among the
   thirteen. Should they be?
5. **A friend's link replaces your own level's name, par and link.** Open a link named "Mine" with
   par 1, and then one to the same board named "Theirs" with par 3. Only Theirs is listed.
6. **Damaged stars vanish with no message.** Cut the end off the saved `stars`, and reload: the game
   is back at level 1, and the next win starts a new record. This took editing the storage by hand.
7. **A name can be invisible.** One that's only a zero-width space (U+200B) gets a link.

### What I tried that held

- 195 hints along random play on 60 random boards with seeds, spiders and toads, against a search
  of my own. The ant's square was compared after each bite.
- 168 random slides of 14 drafts that had been got home on. The board, whether Share showed, and 26
  links and their shorter ways all matched my own account.
- A link cut at every length, and with each character changed. Well-formed links with routes that
  are empty, impossible or go on past home. Addresses with a query, `index.html` or a broken `%`.
- Names of 30 family emoji, 30 flags and 30 Devanagari clusters, and with a NUL or a bidi override.
- Getting home by a long way, a short one and the long one again, with and without reduced motion.
- Keys behind each dialog, with nothing focused, and as French and German keyboards send them.
  Holding Enter on Hint.
- Storage that's full or forbidden. Going back to a cached page after another tab had drawn and won.
- The trails of the next 1,500 days all grow. With 365 under way, the level list opens in 0.3 s.
  The slowest known search held the page for 0.4 s.
- Trying, sliding and drawing by touch at 360 by 640 and 667 by 375.

I didn't try another browser, a real phone, or the sound.
