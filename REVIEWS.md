# Reviews

## 2027-01-09, at c5d1f9e

All of this was tried on the built site, in Chromium. Ordinary play showed no bug.

- Two tabs took 1,320 random turns on six puzzles, with words, swaps, Undo, Hint, Bring back best and
  reloads. Their words, pearls, scales, help and Best always matched a separate model.
- Typing: capitals, accents, dead keys, composed input, pasted lines, and double clicks.
- Saving: full storage, damaged text, a frozen tab, and going Back after another tab has played.
- Odd addresses, the years 0000 and 9999, a 320-pixel phone, and Doodles of up to 1,000 words. In a
  tight corner, a key took up to 0.6 s at 200 words, and about 2 s at 1,000.
- Hint had a word for all 154 dragons that followed a route but for one swapped word.

### Bug

**Damage that leaves the saved text valid JSON loses games with no warning.** I made the damage by
hand, and found no way for play to cause it.

- Input: on Doodle, play PAPER TIGER LEMON. In the stored `paper-dragon`, change `tiger` to `tigxr`.
  Reload, and play CAT.
- Right answer: README.md says that you're told some saved games couldn't be read, and that the next
  save sets the damaged text aside under `paper-dragon.unread`. Its Limits excuse only a rollback.
- What it did: it opened with PAPER alone, and said nothing. CAT saved PAPER CAT, and no copy was
  kept, so LEMON is gone too.
- Likewise, changing `words` to `wordz` empties that sheet unannounced. Changing `sheets` to `sheetz`
  loses every sheet and Best unannounced, where damage should cost only its own sheet. In these two,
  the old text is kept, but under `paper-dragon.replaced`.

### For the owner to decide

README.md admits the first four.

1. **A build from before the album strips every Best.** Solve Hatchling 1 with BLEAKER FIND ABIDE,
   and Undo. One word on Doodle in the build at 0f8ec52 then left a bare "Best: 3 words", with no
   dragon to bring back and no given words. The old text was under `paper-dragon.replaced`, which the
   page doesn't read.
2. **Hint can advise Undo on a short dragon that can be finished.** README.md's examples are all of
   long ones. On Drake 16, STOOPS OPINED LIBERATING gets "Try Undo", though ACQUISITION
   COMMUNICATIONS ABSENCE VISA FIERIEST AID solves it. Of 104 random dragons of up to eight words, 32
   were told to undo, and my own search finished three of those.
3. **Two saves at the same instant can lose a Best, as well as a word,** even on different sheets. I
   timed one tab's last word on Hatchling 1 with another's CAT on Doodle. One move was lost in all ten
   tries, and twice it was the solve. It took a script to do it.
4. **Some familiar words are refused as unlisted:** TSUNAMI, UKULELE, GUAVA, CANOEING and ZEROES.
5. **"Folding the same way" has two meanings.** Type EERIE, and AERIAL is suggested under that title.
   Play EERIE and swap it for AERIAL, and you get "AERIAL doesn't fold like EERIE."
6. **A pasted phrase is played as one word if it spells the draft.** Type CARPET, select it, and
   paste "car pet". CARPET is played, where an empty field would play CAR and keep PET.

Not tried: other browsers, a real phone, and killing the browser.
