# Thumbs Up Through Glass

This is a comic that you mime, about how two people can hold different conversations without noticing. The radio is dead, and you're outside the airlock with two things to tell Noor: a small repair, and a large personal matter. You have a dozen gestures. Each has several meanings, and she takes the one that fits what she thinks you're talking about. Afterward you guess where your two versions parted, and read them side by side.

## How to play

The page is written in Stet, and needs Node 22.15 or later. Run this, and open http://127.0.0.1:8080.

    stet run --watch

Each gesture that you mime makes a *panel*, which shows her answer. Try this on a spacewalk that you haven't begun:

1. Open the **Gerald** tab. You want to say “Gerald, our tomato plant, needs looking after.” Pick **Flutter**, which can mean that, and press **Mime it**.
2. The caption says “She peers past you at the hull, and winces.” That's a misreading. She had the valve on her mind, so she took it for “dripping”.
3. Mime **Cross arms**, **Tap wrist** and **Twist**, to ask her to screw in Gerald's bulb. She's still on the valve, so the caption says “She cranks the red valve shut, and tags it.”
4. Click panel 1 in the strip below, pick **Cradle** and press **Correct it**. The page says “She thinks again, and sees panels 2, 3 and 4 differently. She screws the grow lamp's bulb in tight.” The valve stays shut, and panel 4 marks it “Still done”.

Mime the other eight lines, and press **Go to the hatch** to make your guess and go inside.

## The rules

A *reading* is what Noor takes a gesture to mean. A *deed* is one of the twelve things that she can do to the cabin. Three rules must always hold:

1. **She reads each gesture from her own understanding, and never from your intent.**
2. **A correction makes her reconsider the later gestures, but undoes no deed.**
3. **Both final transcripts have the same gestures in the same order.** They're the gestures as last corrected, without any that were cut.

### Noor

- She has a topic in mind: that of her last reading, or the one that she had when you knocked. She stays on it if the gesture has a meaning there, and otherwise supposes that you've changed the subject.
- She acts on whatever she now understands, so a correction can add a deed. She does each deed only once.
- Her answers aren't deeds. A correction redraws them, even a somersault or a high five on the glass.

### Spacewalks

- Three spacewalks have a *script* of twelve lines. You may mime a line with any gesture, even one that can't mean it. The hatch opens after the twelfth.
- On the fourth, Off Script, you choose an *errand*: a repair, a personal matter and the topic that's on her mind. There are 63. The choice begins as the valve and going home, with supper on her mind. It's saved at once, and your first mime fixes it.
- Off script, you pick a gesture and then one of its meanings. Picking another gesture drops the meaning. The hatch opens after any panel, and you can come back to add more, up to twelve.
- An errand has five lines, to say in any order. A line shows as said while some panel means it. It's *across* if, in some panel, you meant it and she understood it. The errand is done when all five are across.
- An errand's *par*, which is shown with its lines, is the fewest panels that can do it. Every errand can be done in par with no misreading.
- The *record* keeps your fewest panels for each errand that was done when you went inside. It counts every panel that remains, and never takes a number under par.

### Corrections

- You can correct any panel, even after reading the ending. Changing its gesture, its meaning or both is one correction.
- Off script, you can also *cut* a panel that you've gone back to, unless it's the only one. That takes one click, and is one correction. The later panels move up with their gestures and meanings, and you're left at the end with nothing picked. The freed panel can be used again. The five lines and the ending go by the panels that remain.
- A deed moves up with its panel. A cut panel's deeds pass to the panel that takes its place, or else to the last. A deed is marked “Still done” wherever its panel no longer calls for it.
- The later panels that she now reads differently are marked as reconsidered, under their new numbers. The stage gives her second thoughts after any cut, and after a correction to any panel but the last.
- **Start over** isn't a correction. It asks first, and then throws away that whole spacewalk, deeds and all. It keeps the record, and leaves the errand selected.

### The ending

- The *parting* is the first panel where her reading differs from your meaning, even if the topic is the same, or you meet again later. The ending says which gestures would have worked there. If no single one would, it gives a shortest run.
- The repair is Done if she did its deed, even in a panel that has since been corrected or cut.
- “The other thing” counts the lines of the personal matter that got through. Off script, each of its three lines counts once. That ending also names the lines that aren't across, and shows your record for the errand.
- The last scene goes by the personal matter, whose first line is the *news*, and not by the score. Off Script borrows the scenes of the script with that matter.
  - If all of the matter got through, she has wholly understood.
  - Otherwise, if you parted, she has partly understood if she read the news in any panel, and has missed it if she didn't.
  - If you never parted, the ending never says that she misunderstood. Where you left some of the matter unsaid, the scene is about what you have still to tell her. There's one for when you said the news, and one for when you didn't.
- A deed is marked “You never asked for that” unless you've meant its cause on this spacewalk, even in a panel since corrected or cut.

### Saves and tabs

- The spacewalks and the record are saved in your browser, where they outlast a reload or a crash. If there's no readable save, the page opens one that an older version left in local storage, and never changes that one.
- Tabs share the save. A move in another tab drops the gesture that you'd picked, whichever spacewalk it was in.
- If a spacewalk has changed since your tab showed it, your next move there is refused, and the tab shows the newer one. For Start over, that includes a change made while the question is open. A change to another spacewalk refuses nothing.
- A save is checked when it's read. A spacewalk is damaged if it has over twelve panels, a deed twice or in a panel that isn't there, the wrong opening topic, or a way inside too early. Off Script must also have an errand, and one of its gesture's meanings for each panel. An entry of the record must be an errand with 1 to 12 panels. Only the damaged part is dropped, and the next save sets the old text aside under another key.

### On the screen and on paper

- In a high-contrast theme, dark or light, whatever is picked is marked in the theme's highlight, and all words are in the theme's colors. The drawings, the chart's threads and a printout have their own.
- In any window from 320 by 256 up, each gesture, meaning and button can be scrolled wholly into sight. The bars of meanings and buttons stick to the foot of a window only if it's at least 384 high.
- On paper, the transcripts stay whole, level and side by side, and their headings are on the same sheet as their first lines.

### Limits

- Two tabs that save at one instant may lose a move.
- A damaged spacewalk begins afresh, without notice. If a save can't be read at all, so does everything, including the record.
- Nothing checks that a save's deeds fit its gestures. A record that's edited by hand is believed, even under par.
- If the browser won't save, the game goes on, but a reload loses what wasn't saved.
- Playing on a version from before Off Script keeps the three scripts, but loses Off Script and the record. Rolling back to a version that saves in local storage shows the game as it stood before the upgrade.
- In a short window, a panel of the strip may be seen only a part at a time.
- Stet's pages are experimental, and this one has been tried only in Chromium.

## What's proved

The proofs cover the game's logic, for every run of gestures, corrections and cuts.

- **Readings.** Each follows from the gesture and her topic. Her answers and her transcript come from her readings alone, and what you mean makes no difference to them or to her deeds. Every gesture has at least four meanings, and she never changes the subject when one fits her topic.
- **Miming.** She's shown just the gesture that you picked, in the spacewalk and panel that you chose, and nothing else on the page can mime. At the window, a new gesture is always accepted, so long as it has one of its meanings off script. The panel keeps that meaning. There's never a thirteenth panel.
- **Corrections.** One replaces just its panel's gesture, counts once, and leaves her earlier readings alone. A cut takes out just the panel that you've gone back to, and is accepted just when the rules allow. After either, the reconsidered panels are just the later ones whose reading changed.
- **Deeds.** After each gesture, correction or cut, she has done what she had before, plus what she now understands to be called for, and nothing twice. A deed is captioned in the panel that first called for it, and is in every picture from there on. Only a cut moves it, as the rules say. Off script, it counts as asked for from when you first mean its cause.
- **Starting over.** No other move loses a deed. It takes a yes to the question about that very spacewalk, and loses nothing that wasn't in the one that you were asked about.
- **Other tabs.** Every move is refused if the spacewalk isn't the one that the page says you saw. No move changes another spacewalk.
- **The hatch.** It opens just when the rules say. Going there, inside or back out changes nothing in the conversation.
- **The transcripts.** They have the conversation's gestures, in order. The parting is the first panel where they differ, and the score counts the panels where they agree.
- **The last scene.** Each kind of spacewalk gets its own rule for the scene and for “The other thing”. Off script, both follow the rules above. With a script, the matter is wholly understood just when all its lines were. If you never parted, the scene is never about a misunderstanding.
- **What would have worked.** Every script can be understood word for word, and its parting always has a gesture to suggest. Whatever is suggested gets the line across, and no shorter run does.
- **Errands.** One is done just when all its lines are across. Its par can be met with no misreading, and can't be beaten. Once a panel is mimed, only starting over lets the errand change.
- **The record.** Going inside with the errand done records your fewest panels, and never a number under par. No other move touches the record, and none loses an entry or makes it worse.

### Where the proofs stop

- They don't cover getting these results onto the screen, or what a control picks or does when it's pressed.
- They show that only saves.stet writes to storage, and that no button swaps in a blank save. They don't show that a save is kept or read back, or that an older copy isn't written over it. Nor do they cover which version of a spacewalk the page takes for the one that you saw, to refuse a move or to find the reconsidered panels.
- They take the writing as given: her table of readings, her replies, the cause of each deed, the lines of each errand, and what each last scene says and shows.
- Most are about calls that return, so they don't show that the page never stops with an error. Those about what the page may do rest on Stet's experimental model of a page.

So the proofs would miss these four slips, and only the tests guard against them:

1. The logbook ignores a correction that changes only a meaning.
2. Such a correction is accepted from a tab that's out of date, because the page takes the newest save for the one that you saw.
3. “Cut this panel” does nothing while a gesture is picked.
4. Every errand leaves out its first line.

## What's only tested

- Tests read back what the page draws and says, including whether a script's matter was missed or partly understood. One plays the example above.
- playthrough.tests compares the page with a plain model, for every gesture in every panel of each script's solution, and in fourteen shuffled games in two tabs.
- Tests check that deeds survive a reload, a killed browser, an upgrade, damage to another spacewalk and a tab that missed a save. Others check that cuts and the record are kept, that older saves open, and that Start over asks about the spacewalk on your screen.
- Tests show that each errand has a par, that any line can be reached from any topic, and that each script has at least three lines where a fair gesture is misread.
- Tests mime and cut by keyboard, and check that the page fits a phone 390 wide.
- Scripts measure the rules for the screen and paper in Chromium. They try its two high-contrast themes, where words need a contrast of 4.5, thirty sizes of window, 128 sizes of sheet, and PDFs on US Letter and A4. They also check that deeds at the window have one color, and that over a third of each deed's mark is in sight.

The animation isn't tested.

## The code

    stet test --scripts    # runs the tests, some of which need Chromium
    stet prove             # proves the claims
    stet release           # writes the site to site/dist

The code is in site/src.

| Part | Modules |
|-|-|
| The language | gestures, meanings, and noor, which has her table of readings |
| The rules | conversation, deeds, transcripts, walk, and logbook, which every move goes through |
| Off Script's rules | errands, own_words, record, and steering, which finds the shortest runs |
| The writing | stories, replies, and wording, which joins a list into a phrase |
| What's derived for the screen | comic for the panels and her second thoughts, and debrief for the ending |
| The state | game, and saves, which keeps it in the browser |
| The screens | app and views/ |
| The SVG drawings | art/ |

A module's tests are beside it, and share helpers.tests. Four subjects cross modules, and have their own files: cut.tests, last_scenes.tests, two_tabs.tests and playthrough.tests. The scripts in site/test do what a page test can't, and drive the page through chromium.mjs.

The page uses Stet's look, tabs, dialogs and icons. It leaves out these parts:

- **extra/data_table** doesn't fit, since the transcripts mustn't be sorted or filtered, and stay side by side on a phone.
- **extra/diff_view** doesn't fit, since the two versions differ by whole meanings, and not by edited words.
- **widgets/combobox** isn't needed, since an errand's choices have at most seven options each.
- **extra/undo** doesn't fit, since neither a correction nor a cut is an undo.
- **Toasts and tooltips** would vanish, and her second thoughts and a gesture's meanings are clues that should stay.
- **Shortcuts** aren't needed, since the only one is Escape, which leaves a correction. The gestures and meanings are radio buttons, so the arrow keys and Enter work already.
