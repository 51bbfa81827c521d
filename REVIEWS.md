# Reviews

## 2027-01-09, at 9204a97
I found two bugs, both in how a manuscript's text is read. I found none in who may see what, in the order of reading, or in the results.

### Bugs
**1. A paste isn't split at a heading whose dash is typed as `--`.** Paste this, and add it:

    Chapter 1
    Rain.
    Chapter 2 -- The Twin
    He was her twin.
    Epilogue -- A Year Later
    They married.

- *Right answer:* three chapters, as there are with ` - ` or `—`. NOTES.md allows a title after a dash, and two hyphens are the usual way to type one in a manuscript.
- *What it did:* it saved one chapter with all of the text, so whoever opens chapter 1 gets the twist and the ending. The preview offers "Add 1 chapter", with no warning. `Chapter 2--The Twin` and `Chapter 2- The Twin` do the same.

**2. Two starred-out words are garbled if no space comes between them.** Save a chapter with the line `“Oh, f*ck—sh*t—the oven!”`, and open it as a reader.

- *Right answer:* the line as it was typed. NOTES.md says that a star in the middle of a word only pairs with another in that word.
- *What it did:* it dropped both stars, and showed `“Oh, fck—sht—the oven!”` with "ck—sh" in italics. `F*ck…sh*t` and `F*ck...sh*t` do the same. `F*ck, sh*t` is right.

### For the owner to decide
README.md or NOTES.md names the first five. I tried each of these.
- **A note from the twist's chapter.** With the twist in chapter 5, a reader reacts to 4, opens 5, and gives up with "twin". Once it's marked right, they still count as having got there without guessing. That follows SPEC.md and not the ticket, and is the open question in NOTES.md.
- **One person with two accounts.** Both can be called "Bo", and the author is shown no address, so she can't tell them apart. One read to the end, and the other then guessed the twist. Removing the second left it counted as having foreseen it.
- **"Chapter Four The End"** stays in the chapter before it, with the same harm as bug 1.
- **A reader who opens a chapter before it's revised, and reacts afterward,** isn't labeled "Earlier draft", though they may have read only the old text.
- **Reactions have no allowance.** One account saved 140 MB of them, where README.md plans for 80 MB of chapters. A server with 256 MB then refused that account, and went on saving for others.
- **A deleted book's text was still in the data folder** after a restart. It's gone from the app, but an author may expect "Delete for good" to erase it.
- **An average that ends in a half can round either way.** With 20 ratings, 4.35 shows as 4.3 and 4.45 as 4.5. So one row of a comparison reads 4.0, 4.3 and +0.4.

### What I tried
All of it was on the built server and in Chromium, apart from lost replies and some odd text, which were in `stet eval`.
- **Callers:** a visitor, a stranger, a reader and an admin on the author's calls, and chapter numbers out of range. Racing reactions, opening against giving up, starting a round three times at once, and opening two rounds at once. Killing the server while six people read lost nothing that it had confirmed.
- **Marks:** blank notes, notes on each side of the twist, and double clicks. A reader's open page received nothing when their note was marked.
- **Typing:** one chapter in two tabs, a chapter deleted while it was being edited, drafts across rounds, reloads, and a paste whose reply was lost. Formulas and line breaks in the spreadsheet.
- **Size:** a paste of 160,000 words, and a comparison of 200 chapters at three widths, in which no average touched a ring. With 60 chapters, the Reactions screen took 1 s to open for 30 readers, 5 s for 100 and 11 s for 250.

## 2027-01-09, at 4544d3b
I looked where the review above didn't, and found one small bug, again in splitting a paste. The code hasn't changed since that review, so its two bugs are still open.

### Bugs
**1. A paste isn't split at a heading that looks right, but has an invisible character or a non-breaking hyphen.** Paste this, with a zero-width space (U+200B) after the 2, as text copied from a web page can have, and add it:

    Chapter 1
    Rain.
    Chapter 2
    He was her twin.

- *Right answer:* two chapters. NOTES.md splits at a line that is "Chapter" and a number, and that's all the author can see on it.
- *What it did:* it saved one chapter, and a reader who opened chapter 1 was sent "He was her twin." The preview's count is the only sign, and nothing on the line shows her what to mend. `Chapter Twenty‑One` with a non-breaking hyphen (U+2011) does the same, though it splits with a plain one. The preview also misses a heading that has U+200B or a direction mark (U+200E) before it.

### For the owner to decide
I tried each of these. The first four follow NOTES.md as it's written.
- **Pasting a revised manuscript into round 2 leaves nothing to compare.** If she deletes the copied chapters and adds her new draft, each is "Only in round 2", even with the same title, and the twist's chapter is unset. The headline says "It's too early to say what changed", though more readers won't help. Nothing warns her, and she can't link the chapters afterward.
- **A table of contents can give away a late title.** If a dedication follows its last line, `Chapter 2: He Was Her Twin`, that line becomes the dedication's title. Readers open it before the story begins. The preview does show it.
- **Other common headings stay in the chapter before them,** with the same harm as the bug: `EPILOGUE.`, `Bonus Epilogue`, `Epilogue 2: Jack`, `Chapter 2 “The Twin”`, `Chapter 2 (Jack)` and `## **Chapter 2**`.
- **Two stars in one word are always italics.** So `m*therf*cker` is shown as "mtherfcker", partly in italics.
- **A reader who types a guess and a note, and then gives up, sends the author neither.** The dialog doesn't warn them. A notice shows them the text afterward, when it can no longer be sent.
- **Cancel in the chapter editor erases what was typed,** and its saved draft, without asking.
- **A long note on the twist hides the Reactions screen's filters and download.** With 1,100 characters, in a window of 1280 by 800, they only come into view at the very end of the list.

### What I tried
All of it was on the built server, with the page in Chromium. I found nothing wrong beyond what's above, except that a reader's name of 54 characters with no space makes the Reactions screen wider than a phone.
- **Accounts:** two people taking turns in one browser, Back after signing out, and a session that ends in the middle of a guess. Joining with an address that's taken or invited, an admin inviting or withdrawing a member, and disabling an author.
- **Saved data:** upgrading from 2e7efb8, which is before rounds, with a reader's page open. The figures were the same, and their guess was sealed. A log cut in half, a second server on the same folder and the older release on newer data each refused to start, and said why.
- **The page:** Back, Forward and reloads with a reaction half typed, and sealing one while the server was down. A reaction arriving just as the author presses Right, a reader joining while she confirms a removal, and one opening a chapter while she drags another. Sorting the readers, bad addresses, a phone 360 pixels wide, and dark mode.
- **Text:** about 60 forms of heading and 45 lines with stars or HTML. Guesses and chapters at their limit and one over, and changing only the title of a chapter with odd spaces.
- **Size:** 3,000 rounds among 60 accounts didn't slow a reader's calls. After 1,500 revisions of a chapter of 199,000 characters, a server with 256 MB still saved for others.
