# Reviews

The owner has answered all twelve questions below. The bug, and numbers 2, 8, 9 and 10, are mended.
README.md gives 6 and 11 as limits, and the rest stay as they are. The blemish is still there.

## 2027-01-09, at 86ce8eb

I drove the built page in Chromium with real key, mouse and touch events, and found one small bug.
I found none in the rules of a bite, the hints, sliding or links.

### Bug: typing a two-digit width wipes columns that should stay

- **Input:** Draw this at 13 by 3. Tab to Columns, and type `12`.

      @ . . . . . . . . A B C D
      . . . . . . . . . E F G H
      ^ . . . . . . . . . . . .

- **Right answer:** Only column 13 goes, so the rows end in A B C and E F G, and one Undo brings
  back D and H. README.md says that resizing cuts at the right, and that a resize is one change.
- **What it did:** The draft is 12 wide, but columns 11 and 12 are moss, so B, C, F and G are gone,
  with no message. One Undo gives a board of 10 columns, and it takes a second to get the letters
  back. After a reload they're lost for good. Typing `11` wipes column 11 in the same way.

### For the owner to decide

I saw each of these. README.md allows them all, but they could hurt or surprise a player.

1. **A second tab can wipe a level's bites and hints.** A new tab opens the level that was last
   open, so two tabs on one level is easy to come by. Open Packed Lunch and then a second tab. In
   the first, take four hints and two bites. Press Hint once in the second, and reload the first: it
   has Bites 0 and Hints 1. Should a tab catch up before it moves?
2. **"Edit a copy" can lose the draft for good.** It replaces the draft without asking, and after a
   reload there's nothing to undo. Should it ask, or should the last draft be kept?
3. **Share isn't offered after every slide, though the ticket asks for that.** Get home on Hop at 7
   by 3, and slide right: the page says "Your way home fails." That board has no way home, so a link
   would break the rule that every level has one. I'd keep this as it is.
4. **Hints spell the plurals of rude words.** With the row `F A R T S @ ~ ~ ~ ~ ^`, the second hint
   spells FARTS, though RAFTS is listed. BUTTS, DAMNS and SEXES are spelled too. None is among the
   thirteen. Should they be?
5. **A friend's link replaces your own level's name, par and link.** Open a link named "Mine" with
   par 1, and then one to the same board named "Theirs" with par 3. Only Theirs is listed.
6. **Damaged stars vanish with no message.** Cut the end off the saved `stars`, and reload: the game
   is back at level 1, and the next win starts a new record. This took editing the storage by hand.
7. **A name can be invisible.** One that's only a zero-width space (U+200B) gets a link.

### What I tried that held

- 195 hints along random play on 60 random boards with seeds, spiders and toads, against a search
  of my own. The ant's square was compared after each bite.
- 168 random slides of 14 drafts that had been got home on. The board, whether Share showed, and 26
  links and their shorter ways all matched my own account.
- A link cut at every length, and with each character changed. Well-formed links with routes that
  are empty, impossible or go on past home. Addresses with a query, `index.html` or a broken `%`.
- Names of 30 family emoji, 30 flags and 30 Devanagari clusters, and with a NUL or a bidi override.
- Getting home by a long way, a short one and the long one again, with and without reduced motion.
- Keys behind each dialog, with nothing focused, and as French and German keyboards send them.
  Holding Enter on Hint.
- Storage that's full or forbidden. Going back to a cached page after another tab had drawn and won.
- The trails of the next 1,500 days all grow. With 365 under way, the level list opens in 0.3 s.
  The slowest known search held the page for 0.4 s.
- Trying, sliding and drawing by touch at 360 by 640 and 667 by 375.

I didn't try another browser, a real phone, or the sound.

## 2027-01-09, a second look, at 132802d

I drove the built page in Chromium, looking where the review above didn't, and found no new bug
that loses work or gives a wrong answer. The code hasn't changed, so that review's bug is still open.

One blemish: in a short sideways window, such as 568 by 320, the editor's "Share your level" dialog
has its Close button to the left of its title. Help has it at the right. It doesn't hide anything.

### For the owner to decide

I saw each of these. The numbers go on from those above.

8. **After a size is chosen with the mouse, the drawing keys cut the draft.** Click Columns, and
   choose 10. Then press `4` for a spider: the draft is cut to 4 columns. Or press Left twice to
   move the cursor: it's cut to 8. That's how a drop-down list behaves, and Undo mends it until a
   reload, but the tip says to use just those keys. Should the keys go back to the board?
9. **In the editor, Enter presses a button that was only clicked.** Click Spider and press Enter:
   no spider is put down. Type ABC, click Undo and press Enter: B goes as well as C, and there's no
   Redo. README.md says that Enter never does this "until the ant is home". I took that to be about
   playing. If it covers drawing too, this is a bug.
10. **Backspace doesn't take back the letter that was just typed.** With the row `. . . @ ~ ~ ^`,
    type TAM from column 1 and press Backspace. The M stays and the ant is rubbed out, since the
    cursor has moved on. In play, Backspace does take back the last letter. Should it here?
11. **A slow device can pass the two seconds that README.md promises.** Open the Thicket board of
    site/test/slow_boards.mjs, and press Hint. That held the page for 0.3 s here, 1.1 s with
    Chromium's processor slowed 4 times, and 2.2 to 2.4 s with it slowed 6 times. The board was made
    to be slow. Should the limit be lower, or the promise name a speed?
12. **That board gives no hint at its start, though its link holds a way home.** Each press says
    "I can't tell". Should a hint fall back on the maker's route while the ant is on it?

### What I tried that held

- All twenty levels in a row by touching only the canvas and Next level, for 60 of 60 stars.
- Presses on the corners and the middle of drafts of 13 by 11, 3 by 11 and 13 by 3, on five screens
  with pixel ratios from 1 to 3.5. A five-letter flight on a board 3 wide.
- Double clicks and taps where the second lands on Clear, Fill or Restart. It's dropped if it comes
  within about half a second. Holding Enter through the winning bite doesn't skip "Home!".
- 5,750 random clicks and keys in two tabs, with pasted links, Back and Forward, reloads, and windows
  down to 200 by 150. There was no error, and Columns and Rows always matched the saved draft.
- Renaming a level while another tab plays it, or draws over the draft. Copy puts the very link on
  the clipboard.
- The first hint on 48 boards of 13 by 11, full of letters, with 3 to 10 seeds: none gave up. With
  300 made levels, the list opens in under a second.
- The day's trail in five time zones, from UTC-11 to UTC+14, with Thai, Arabic, Persian, Turkish and
  Japanese settings.
- Sound: tones start, and muting holds after a reload and in another tab. I couldn't listen to it.
- A win with the storage full says that it wasn't saved. Forced colors. Dialogs at 320 by 480.
  Typing a word and Enter at 12 keys a second, with the processor slowed 6 times, loses no bite.
- The word list against about 200 common words, and the plurals of its everyday ones. Only WIFI was
  missing.

I didn't try another browser, a real phone, or a screen reader.
