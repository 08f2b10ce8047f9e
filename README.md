# Thumbs Up Through Glass

A comic that you mime. The radio is dead, you're outside the airlock, and you have twelve lines to get across to Noor: a small repair, and a large personal matter. You have a dozen gestures. Each has several meanings, and she takes the one that fits what she thinks you're talking about.

1. Pick a gesture to see what it can mean, then mime it and watch her answer.
2. If an answer looks a little off, go back to any panel and mime it differently. In Off Script, you can also cut it.
3. At the hatch, guess where your two versions of the conversation parted. Inside, read them side by side.

Three spacewalks have their lines written for you. On the fourth, Off Script, you choose an errand and find your own way to say it. Each is kept in your browser. The page is written in Stet, whose pages are experimental, and it has been tried only in Chromium.

    stet run --watch    # serves it at http://127.0.0.1:8080, and needs Node 22.15 or later
    stet test           # some of the tests need Chromium, as do those that --scripts adds
    stet prove
    stet release        # writes the site to site/dist

## The rules

**She reads each gesture from her own understanding, and never from your intent.** Her understanding is a topic: that of the last thing she understood, or what she had in mind when you knocked. She stays on it if the gesture has a meaning there, and otherwise supposes that you've changed the subject. That's why one misreading can last for many panels.

**A correction makes her reconsider the later gestures, but undoes nothing that she has physically done.** She acts on whatever she now understands, so a correction can add to her deeds. She does each thing only once.

**Both final transcripts have the same gestures in the same order.** They're the gestures as last corrected, without any that were cut.

The owner has settled these:

- Her answers aren't deeds. A correction redraws them, even a somersault or a high five on the glass. Only the twelve deeds that mark the cabin stay.
- The last scene goes by the news, and not by the score. If you parted, and not all of the personal matter got through, it's partly understood if she understood its first line in any panel, and otherwise missed.
- If you never parted, the ending never says that she misunderstood you.
- A deed outlasts the cut of its panel, so "The repair" can be Done though that panel is gone. A deed whose cause you meant only in a cut panel still counts as asked for.

The owner has accepted these limits:

- Two tabs that save at one instant may lose a move.
- A damaged spacewalk begins afresh, without notice. A save that can't be read at all begins everything afresh, the record included, also without notice.
- Playing on a version from before Off Script loses Off Script and the record.
- A record that's edited by hand is believed, even under par.

Where the brief was silent, these were decided:

- On the first three spacewalks your lines are written for you, and what you choose is how to mime them. Any gesture is allowed, even one that can't mean the line.
- The parting is the first panel whose meanings differ, even if the topic is the same, and even if you meet again later.
- You can go back out and correct a panel after reading the ending. Her deeds stay done.
- "Start over" isn't a correction. It asks first, and then throws away that whole spacewalk, deeds and all, if it's still as your screen showed it when you pressed the button. If it has changed, even while the question was open, nothing goes, and the tab shows the newer one. A change to another spacewalk doesn't stop it.
- Tabs share the spacewalks and the record. A move in another tab drops the gesture that you'd picked, whichever spacewalk it was in. If a tab has missed a change to its spacewalk, its next move isn't made, and it shows the newer one.

### Off Script

**An errand** is a repair, a personal matter and the topic that's on her mind, so there are 63. Its five lines may be said in any order. The first mime fixes the choice until you start over.

**In each panel you pick a gesture, and then any of its meanings.** What you mean never reaches her, so changing only a meaning changes none of her readings, answers or deeds. Changing a panel's gesture, its meaning or both is one correction. You may go to the hatch after any panel, and come back to correct or add panels, up to twelve.

**A panel that you've gone back to can be cut,** with one click and no question, unless it's the only one. Later panels move up by one, with their gestures and meanings, and she reads them afresh. Those that she now reads differently are marked as reconsidered, under their new numbers. You're left at the end of the conversation with nothing picked, and the freed panel can be used again. A cut is one correction, so it undoes no deed, and it's saved and shared like any other move. The five lines, the ending and the record go by the panels that remain. The scripted spacewalks have no cuts.

**A line is across** if, in some panel, you meant it and she understood it. The errand is done when all five are. Its par is the fewest panels that can do it, and every errand can be done in par with no misreading. The par is shown with the five lines.

**The ending** counts each of the matter's three lines once, and takes its last scene from the spacewalk with that matter. But if you never parted, and left any of those lines unsaid, the scene is about what you have still to tell her. Each matter has two of those: one if you said its first line, and one if you didn't. "The repair" goes by her deeds. Where no one gesture would have got the parting's line across, it suggests a shortest run that would. A deed was never asked for unless you've meant its cause on this spacewalk, even in a panel since corrected or cut.

**The record** has your fewest panels for each errand that you've gone inside with done, counting all that remain. None is recorded under par. It outlasts reloads and starting over.

Where the tickets were silent, these were decided:

- The errand begins as the valve and going home, with supper on her mind. Your choice is saved at once, and starting over leaves it selected, for another try.
- A line shows as said while some panel means it, so a correction can unsay it.
- Picking another gesture drops the meaning that you'd picked.
- The ending also names the lines that aren't across, and shows your record for the errand.
- A deed moves up with its panel. If that's the one that's cut, the deed passes to the panel that takes its place, or to the new last panel if none does. There it's marked "Still done", unless that panel calls for it too.

### On the screen and on paper

- In a high-contrast theme, dark or light, whatever is picked is marked in the theme's highlight, and all words are in the theme's colors. The drawings and the chart's threads keep their own, and so does a printout.
- In any window from 320 by 256 up, each gesture, meaning and button can be scrolled wholly into sight. The bars of meanings and buttons stick to the foot of the window only if it's at least 384 high. A panel of the strip may be taller than the room that's left, and is then seen a part at a time.
- On paper, the transcripts stay whole, level and side by side, and their headings are on the same sheet as their first lines.

## What's proved

The proofs cover the game's rules, for every run of gestures, corrections and cuts. They don't cover what the page draws, what its buttons do or what the browser keeps. "Where the proofs stop" has the details. A *reading* is what Noor takes a gesture to mean, and a *deed* is something that she physically does.

**Your intent doesn't reach her.**

- Each reading follows from the gesture and her topic at that point. Her transcript and her answers come from those readings alone.
- She's shown just the gesture that you picked, in the spacewalk and the panel that you chose. Nothing else on the page can mime, and going to the hatch, inside or back out changes nothing in the conversation.
- A new gesture is accepted whenever you're at the window, in the next panel or an earlier one. Off script, you must also have picked one of its meanings, and the panel keeps that meaning.
- Which meaning you pick makes no difference to her readings, answers or deeds. Nor does changing it later.
- Every gesture has at least four meanings, and she never changes the subject when one of them fits her topic.

**A correction makes her reconsider, and undoes nothing.**

- A correction that isn't a cut replaces just that panel's gesture. Her earlier readings stay as they were, and she reads the rest again. The reconsidered panels are just the later ones whose reading changed.
- A new gesture, a new meaning or both counts as one correction.
- No gesture, correction or cut removes or alters a deed, or has her do one twice. After each, she has done just what she had done before, plus what she now understands to be called for.
- A deed belongs to the first panel that called for it when she did it. It's in that panel's caption, and in the picture of that panel and every later one. Only a cut can move it.
- Starting over is the only move that loses a deed, and it takes a yes to the question about that very spacewalk. It throws the spacewalk away if it's still the one that you were asked about, and otherwise changes nothing, so it loses no panel or deed that wasn't in that one. A change to one spacewalk leaves the others as they were.
- If another tab has changed the spacewalk since you saw it, a new gesture, a cut, a choice of errand or a change of place is refused. So no gesture is replaced or cut unseen.

**A cut takes out one panel, and no deed.**

- Only the panel that you've gone back to is ever cut. The cut is accepted if you're at Off Script's window and it isn't the only panel, and never otherwise.
- The other panels keep their gestures and meanings, in order, and it counts as one correction. What she makes of it owes nothing to what you meant.
- The reconsidered panels are just the later ones whose reading changed, under their new numbers.
- Each deed moves up with its panel. The cut panel's deeds pass to the one that takes its place, or else to the last. Every deed keeps a caption, and stays in the picture of every remaining panel that had it.

**The transcripts match.**

- Both have the conversation's gestures, in the same order. The parting is the first panel where they differ, and there's none only if they're equal.
- The score counts the panels on which they agree. With a script, the personal matter is wholly understood if, and only if, all its lines were.
- If you never parted, the last scene is never one of those about a misunderstanding, with a script or without.
- Every script can be understood word for word. There's always a gesture to suggest for its parting, and each one that's suggested gets that line across.
- You can leave the window once all twelve panels are mimed, or off script one, and not before. There's never a thirteenth.

**Off script, par can be met and can't be beaten.**

- No errand is ever done in fewer panels than its par, and there's a way to do it in par with no misreading. That each of the 63 has a par at all is only tested.
- A run that's suggested for the parting gets its line across, and no shorter one does. That there always is one is only tested, for every topic and meaning.
- A line is across just when you meant it and she understood it in the same panel, and the errand is done just when all its lines are. The count of the matter's lines and the choice of last scene follow the rules above.
- A deed counts as asked for from when you first mean its cause, whatever you correct or cut afterward.
- Once a panel is mimed, only starting over lets the errand change.
- Going inside with the errand done records how many panels remain, if that's your fewest for it, and never a number under par. No other move touches the record, and none loses an entry or makes it worse.

### Where the proofs stop

- **At what's drawn.** The captions, pictures, transcripts and scores above are proved as the rules work them out. Getting them onto the screen, through game.stet and the views, is only tested.
- **At the buttons.** No claim says that a control picks the gesture, meaning, panel or errand that it shows, or that pressing it does anything at all.
- **At a correction of only a meaning.** What it does to a spacewalk is proved. That the game then keeps it is only tested, and no claim says that it's refused in a tab that's out of date.
- **At saving.** It's proved that only saves.stet writes to storage, and that no button swaps in a blank save. No claim says that a save is kept or read back, or that an older copy isn't written over it. Nor does one cover which version of the spacewalk counts as the one that you saw, either to refuse a move or a fresh start, or to find the reconsidered panels.
- **At the writing.** Her table of readings, her replies, the cause of each deed, which five lines make up an errand, and what each last scene says and shows are taken as written.
- **At a panic.** Most claims are about calls that return, so they don't say that the page never stops with an error.

The claims about what the page itself may do also rest on Stet's model of a page, which is experimental.

## What's checked as it runs

Each spacewalk in a save is checked when it's read. It's refused if it has over twelve panels, a deed twice or in a panel that isn't there, the wrong opening topic, or a way inside too early. Off Script is also refused unless it has an errand, and one of its gesture's meanings for each panel. That spacewalk then begins afresh, and the others and the record are kept. An entry of the record is dropped, by itself, unless it's an errand with 1 to 12 panels. If the text has no list of spacewalks at all, nothing is kept. Either way, the next save sets the old text aside under another key. Nothing checks that a save's deeds fit its gestures, or that its record was earned.

The save is in the storage area that outlasts a crash. Where that has no readable save, the page uses one that an earlier version left in local storage. It never changes that one, so a rollback shows the game as it stood before the upgrade. A version from before Off Script still reads the other three spacewalks, but its next save leaves out Off Script and the record.

## What's only tested

- All that the page draws and says: the stage, the strip, the marks that her deeds leave, the chart, the printed transcripts, the score, the verdict on your guess, the five lines and their par, when a cut is offered and where it leaves you, the counts of errands done and at par, and whether a script's personal matter was missed or partly understood.
- That the page follows the three rules from the click to the picture. playthrough.tests compares it with a plain model for every gesture in every panel of each script's solution, and in fourteen shuffled games in two tabs. Eight are off script, and four of those cut twelve panels down to one. off_script.tests and cut.tests play the tickets' cases.
- That deeds survive a reload, a killed browser, an upgrade, damage to another spacewalk, a second tab, and a tab that missed another's save. If the browser won't save, the game goes on, but a reload loses what wasn't saved.
- That "Start over" asks about the spacewalk as your screen showed it, and that a refusal shows the newer one.
- That the record survives a reload, and damage to a spacewalk or to another entry. That older saves open.
- That a cut survives a reload, reaches a second tab, and can be made by keyboard.
- That Off Script and the chart fit a phone 390 wide, where a tab's count of panels stays on one line, and that deeds at the window have one color.
- That with forced colors, dark and light, each kind of pick is marked and the words on each screen have a contrast of 4.5. The script measures Chromium's own two themes, pixel by pixel, and checks that neither changes the printout.
- That each control can be scrolled into sight, in thirty sizes of window from 320 by 256 up, and that the meanings and buttons stay in sight at 390 by 800 and 1280 by 800.
- That each script has at least three lines where a fair gesture is misread.
- That over a third of each deed's mark is in sight, in each of her stances and each ending.
- That the transcripts stay whole, level and side by side on paper, with their headings. The test breaks three endings, of twelve, six and five lines, into columns of 128 sizes, which Chromium does as it does sheets. It also prints one of them to PDF, on US Letter and A4, either way up.

The animation isn't tested.

## The code

It's in site/src. The scripts in site/test drive Chromium, for what a page test can't do.

| | |
|-|-|
| The language | gestures, meanings, and noor, which has her table of readings |
| The rules | conversation, deeds, transcripts, walk and logbook |
| Off Script's rules | errands, own_words, record, and steering, which finds the shortest runs |
| The writing | stories and replies |
| What's derived for the screen | comic and debrief |
| The state | game, and saves, which keeps it in the browser |
| The screens | app and views/ |
| The SVG drawings | art/ |

The page uses Stet's look, tabs, dialogs and icons. It leaves out these parts:

- **extra/data_table,** since the transcripts are two lists that mustn't be sorted or filtered, and that stay side by side on a phone.
- **extra/diff_view,** since the two versions differ by whole meanings, and not by edited words.
- **widgets/combobox,** since an errand's three choices have at most seven options each, which suits plain selects.
- **extra/undo,** since neither a correction nor a cut is an undo.
- **Toasts and tooltips,** since her second thoughts and a gesture's meanings are clues, which should stay on the screen.
- **Shortcuts,** since the only one is Escape, which leaves a correction. The gestures and meanings are radio buttons, so the arrow keys and Enter work already.
