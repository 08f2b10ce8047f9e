# Reviews

## 2027-01-09, after "Cut a wasted panel" (3ac6cd3)

**No bug found.** I tried the built page in Chromium:

- All 63 errands against a model of my own, which shares the page's tables. Each was done in par, and then given random mimes, corrections, cuts and reloads: about 1,700 moves, in two tabs that were 1280 and 390 wide. Her answers, her deeds, the reconsidered panels, both transcripts, the score and the record all matched.
- The three scripts, each with a correction, to the ending. None offers a cut.
- Double clicks and double taps, even where "Cut this panel" lands under the finger. A cut by keyboard, with Enter held down. Escape in the Start over dialog.
- A browser killed after a cut, full storage, a frozen tab, coming Back to a tab that missed a cut, and choosing an errand in a tab that's out of date.
- Eleven deeds in one panel on a phone, and a record of all 63 errands.

### For the owner to decide

These are gaps that README.md names or implies. I saw each one, and the first could lose the most.

1. **A rollback loses the record.** Do an errand, open the version from before Off Script (a37b3c6), and mime once on Monday. Back on today's version, Off Script is new and 0 of 63 errands are done. The page says nothing, and offers no way to get them back.
2. **A save that's cut short loses everything,** also without notice. With its last nine characters gone, all four spacewalks were new. You've settled this for one damaged spacewalk, but not for the whole save, which holds the record too.
3. **Start over works in a tab that's out of date,** though other moves there are refused. A tab that showed two panels, and had missed the save of two more, asked its usual question and then threw away all four.
4. **The repair can be Done after its panel is cut.** Mime Point (that valve), Flutter (dripping) and Twist (turn it shut), and cut panel 3. Flutter's panel now has the deed, as "Still done". Inside, the repair is Done while "turn it shut" is not across, and the deed counts as asked for. These are README.md's two open questions.
5. **A record that's edited by hand is believed.** It showed "Your record for this errand is 1 panels" beside "Par is 10". No play that I tried records under par.

### What's called proved

In a scratch copy, `stet prove` still passed with each of these slips, none of which is in the program. README.md now names these gaps.

- The logbook ignores a correction that changes only a meaning.
- The logbook accepts such a correction from a tab that's out of date.
- "Cut this panel" does nothing while a gesture is picked.
- Every errand leaves out its first line.

## 2027-01-09, a second look (a9525d0)

**No bug found.** I tried what the review above didn't, in Chromium:

- Printing to PDF, on US Letter either way up and on A4, from a script and from Off Script after a cut. The transcripts were whole and level.
- The explanation and "What would have worked?", for all 399 ways to be misread: each topic, gesture and meaning. They matched a search of my own, which shares the page's tables.
- Two tabs moving from 0 to 58 ms apart, 75 times. They always ended on the same save. One tab's move was dropped each time, even when the two were on different spacewalks, as you've settled.
- A save carried through three earlier builds to this one, with their tabs left open. A tab from before Off Script says that it can't save, and leaves the record alone.
- A browser killed several times running, reopened in three tabs at once, or clicked in before its save had come back. The last drops that one move, and keeps the save.
- The clock set back a day, storage that's blocked, and storage that fills and is then freed.
- Fifteen screen sizes, with phones on their side. Tab and the arrow keys never put the focus behind a bar, at 390 or 1280 wide.
- `stet release`, which passes. With all 63 errands in the record, Off Script opens in 0.2 s on a processor slowed six times.

I tried no other browser, and no screen reader.

### For the owner to decide

The five gaps above stand. Neither the brief nor README.md promises these three, and none loses anything.

6. **In a high-contrast theme, you can't see which meaning you've picked.** With forced colors on, pick Twist and then "soup" in Off Script. All five meanings look the same, and so do the twelve gestures. In a dark theme, the chart's topics are also nearly black on black.
7. **At 400% zoom, the meanings hide the gestures.** In a window of 320 by 256, go back to a panel in Off Script and pick Tap wrist. The bar of meanings takes 251 of the 256 pixels, and at most a sliver of the last row of gestures can be scrolled into sight.
8. **On paper, the transcripts' headings can be left behind.** An ending whose chart has all seven topics, on US Letter on its side, had "What you meant" and "What Noor understood" at the foot of the first sheet, and all their lines on the next two.
