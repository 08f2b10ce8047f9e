# Thumbs Up Through Glass

A comic that you mime. The radio is dead, you're outside the airlock, and you have twelve lines to get across to Noor: a small repair, and a large personal matter. You have a dozen gestures. Each has several meanings, and she takes the one that fits what she thinks you're talking about.

1. Pick a gesture to see what it can mean, then mime it and watch her answer.
2. If an answer looks a little off, go back to any panel and mime it differently.
3. At the hatch, guess where your two versions of the conversation parted. Inside, read them side by side.

There are three spacewalks, and each is kept in your browser. The page is written in Stet, whose pages are experimental, and it has been tried only in Chromium.

    stet run --watch    # serves it at http://127.0.0.1:8080, and needs Node 22.15 or later
    stet test           # some of the tests need Chromium
    stet prove
    stet release        # writes the site to site/dist

## The rules

**She reads each gesture from her own understanding, and never from your intent.** Her understanding is a topic: that of the last thing she understood, or what she had in mind when you knocked. She stays on it if the gesture has a meaning there, and otherwise supposes that you've changed the subject. That's why one misreading can last for many panels.

**A correction makes her reconsider the later gestures, but undoes nothing that she has physically done.** She acts on whatever she now understands, so a correction can add to her deeds. She does each thing only once.

**Both final transcripts have the same gestures in the same order.** They're the gestures as last corrected.

Where the brief was silent, these were decided:

- Your lines are written for you, and what you choose is how to mime them. Any gesture is allowed, even one that can't mean the line.
- The parting is the first panel whose meanings differ, even if the topic is the same, and even if you meet again later.
- You can go back out and correct a panel after reading the ending. Her deeds stay done.
- "Start over" isn't a correction. It asks first, and then throws away that whole spacewalk, deeds and all.

## What's proved

These hold for every story, and every run of gestures and corrections.

- Each of her readings follows from the gesture and her topic at that point. Her transcript and her answers come from those readings, and are the same whichever story you had in mind.
- Every gesture has at least four meanings, and she never changes the subject when one of them fits her topic.
- A correction replaces just that panel's gesture. Her readings of the earlier panels stay as they were, and the rest are read again from the corrected gestures.
- No change to a conversation removes or alters a deed, or does one twice. After each gesture or correction, she has done just what she had done before, plus what she now understands to be called for.
- The two transcripts have the same gestures in the same order, which are the ones in the conversation. The parting is the first place where they differ, and there's none only if they're equal.
- You can't reach the hatch or the ending before all twelve panels are mimed.
- Putting one spacewalk in the logbook leaves the other two as they were.

## What's only tested

- All that the page draws and says: the stage, the strip, the marks that her deeds leave, the chart, the printed transcripts, the score and the verdict on your guess.
- That the buttons make the right changes, and that deeds survive a reload, a second tab and a browser that won't save. Two tabs that save within a few milliseconds of each other can still lose one move.
- Her table of readings, which the proofs take as given: that every story can be understood word for word, that each has at least three lines where a fair gesture is misread, and that the gesture which the ending suggests does mend the parting.

The animation and the layout on paper aren't tested.

## The code

It's all in site/src.

| | |
|-|-|
| The language | gestures, meanings, and noor, which has her table of readings |
| The rules | conversation, deeds, transcripts, walk and logbook |
| The writing | stories and replies |
| What's derived for the screen | comic and debrief |
| The state | game |
| The screens | app and views/ |
| The SVG drawings | art/ |

The page uses Stet's look, tabs, dialogs and icons. It leaves out these parts:

- **extra/data_table,** since the transcripts are two lists that mustn't be sorted or filtered, and that stay side by side on a phone.
- **extra/diff_view,** since the two versions differ by whole meanings, and not by edited words.
- **extra/undo,** since a correction is no undo.
- **Toasts and tooltips,** since her second thoughts and a gesture's meanings are clues, which should stay on the screen.
- **Shortcuts,** since the only one is Escape, which leaves a correction. The gestures are radio buttons, so the arrow keys and Enter work already.
