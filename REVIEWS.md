# Reviews

## 2027-01-09, at c5d1f9e

All of this was tried on the built site, in Chromium. Ordinary play showed no bug.

- Two tabs took 1,320 random turns on six puzzles, with words, swaps, Undo, Hint, Bring back best and
  reloads. Their words, pearls, scales, help and Best always matched a separate model.
- Typing: capitals, accents, dead keys, composed input, pasted lines, and double clicks.
- Saving: full storage, damaged text, a frozen tab, and going Back after another tab has played.
- Odd addresses, the years 0000 and 9999, a 320-pixel phone, and Doodles of up to 1,000 words. In a
  tight corner, a key took up to 0.6 s at 200 words, and about 2 s at 1,000.
- Hint had a word for all 154 dragons that followed a route but for one swapped word.

### Bug

**Damage that leaves the saved text valid JSON loses games with no warning.** I made the damage by
hand, and found no way for play to cause it.

- Input: on Doodle, play PAPER TIGER LEMON. In the stored `paper-dragon`, change `tiger` to `tigxr`.
  Reload, and play CAT.
- Right answer: README.md says that you're told some saved games couldn't be read, and that the next
  save sets the damaged text aside under `paper-dragon.unread`. Its Limits excuse only a rollback.
- What it did: it opened with PAPER alone, and said nothing. CAT saved PAPER CAT, and no copy was
  kept, so LEMON is gone too.
- Likewise, changing `words` to `wordz` empties that sheet unannounced. Changing `sheets` to `sheetz`
  loses every sheet and Best unannounced, where damage should cost only its own sheet. In these two,
  the old text is kept, but under `paper-dragon.replaced`.

### For the owner to decide

README.md admits the first four.

1. **A build from before the album strips every Best.** Solve Hatchling 1 with BLEAKER FIND ABIDE,
   and Undo. One word on Doodle in the build at 0f8ec52 then left a bare "Best: 3 words", with no
   dragon to bring back and no given words. The old text was under `paper-dragon.replaced`, which the
   page doesn't read.
2. **Hint can advise Undo on a short dragon that can be finished.** README.md's examples are all of
   long ones. On Drake 16, STOOPS OPINED LIBERATING gets "Try Undo", though ACQUISITION
   COMMUNICATIONS ABSENCE VISA FIERIEST AID solves it. Of 104 random dragons of up to eight words, 32
   were told to undo, and my own search finished three of those.
3. **Two saves at the same instant can lose a Best, as well as a word,** even on different sheets. I
   timed one tab's last word on Hatchling 1 with another's CAT on Doodle. One move was lost in all ten
   tries, and twice it was the solve. It took a script to do it.
4. **Some familiar words are refused as unlisted:** TSUNAMI, UKULELE, GUAVA, CANOEING and ZEROES.
5. **"Folding the same way" has two meanings.** Type EERIE, and AERIAL is suggested under that title.
   Play EERIE and swap it for AERIAL, and you get "AERIAL doesn't fold like EERIE."
6. **A pasted phrase is played as one word if it spells the draft.** Type CARPET, select it, and
   paste "car pet". CARPET is played, where an empty field would play CAR and keep PET.

Not tried: other browsers, a real phone, and killing the browser.

## 2027-01-09, a second look, at 3e252aa

The code hasn't changed, so the bug above is still open. This review looked where that one didn't. It
used the built site in Chromium, with mouse, touch and key events. Apart from what's listed below,
these showed nothing wrong:

- Tapping Fold, Hint, Swap or a suggestion while an input method is composing a word. The field's own
  undo and redo, a held Enter, and typing straight after a click elsewhere.
- Back and Forward while a question is open, and leaving a sheet with Solution showing.
- Storage that's blocked, or cleared under an open tab, and a browser that's killed. With 4,500 saved
  puzzles, a move or opening the album took under 0.3 s.
- The daily in six languages and time zones, from UTC-11 to UTC+14.
- A phone on its side, scrolling by touch, and high contrast. Whether the zoom button covers a pearl,
  on the first 300 puzzles of each level.
- Reading the stems, for endings that the rules would misspell.

### Bugs

**1. A phrase from an input method plays its words twice.** This is text that's still being composed
when its space arrives, as dictation may send it. I sent it by DevTools' `Input.imeSetComposition`
and `Input.insertText`, and had no real input method to try.

- Input: on an empty Doodle, compose "paper", go on to "paper tiger", and commit that.
- Right answer: PAPER is played once, and TIGER is left in the field, as when the phrase is pasted.
  README.md says that a space plays the word. A plain field holds "paper tiger" after the same events.
- What it did: it played and saved PAPER PAPER, with TIGER in the field and no warning.
- Likewise, on Hatchling 1, "bleaker find abide", composed a word at a time, played BLEAKER BLEAKER
  FIND, and refused a third BLEAKER. And composing "man go", then committing it as "mango", played
  MAN, which was never entered.

**2. On a phone, the zoom button can hide a pearl.**

- Input: open Elder 3 at 390 by 800.
- Right answer: all 12 pearls show, since the aim is to steer through them.
- What it did: it says "0 of 12", and shows 11. The last is under the + button, with only a trace of
  its glow, and most of the label "consonant" is hidden too. The first word's second letter can
  gather that pearl, so the player needs to see it at once.
- It's hidden at widths of 320 and 360 too. At 390, so is a pearl of Elder 198, 199 and 275, and the
  middle of one on Elder 54, 241 and 249. No Hatchling or Drake had this, nor any Elder at 1280 by 800.

**3. In high contrast, the suggestion that the arrow keys reach can't be read.**

- Input: with forced colors on, type FLE on Doodle, and press the down arrow.
- Right answer: the word that Enter would pick is highlighted, and readable.
- What it did: the word vanishes. It's white on white in a light theme, and black on near black in a
  dark one.

### For the owner to decide

README.md admits the last two.

1. **Long suggestions are cut off, so that they look alike.** Type COMMUNIC, and all six completions
   read "communi…", which is less than was typed. They're cut off on a phone and on a wide screen
   alike, and long words are the way to beat par.
2. **On a short screen, the page opens with the dragon scrolled out of sight.** Elder 1 at 740 by 360,
   or 390 by 420, shows the field and the lower part of the board. The head, the title and the tabs
   are above it, and typing a word's first letters doesn't bring the head into view.
3. **Hint can advise Undo on the Solution's own path.** On Elder 411, play LEAVE CLAW NATIVE, and swap
   NATIVE for COYOTE. Hint says "Try Undo", though the rest of the route, SETTLE TEASE ANTENNA HAZEL
   PEANUT, solves it at par. It's rare: calling `hint` on over 12,000 such dragons found just this one.
4. **A killed browser loses a solve.** Hatchling 1's words and Best were gone after a kill 1, 3 or 8
   seconds later, and kept after 70. Earlier saves were unharmed.

Not tried: other browsers, a real phone, a real input method, and a screen reader.
