# Reviews

## 2027-01-09, at 9204a97
I found two bugs, both in how a manuscript's text is read. I found none in who may see what, in the order of reading, or in the results.

### Bugs
**1. A paste isn't split at a heading whose dash is typed as `--`.** Paste this, and add it:

    Chapter 1
    Rain.
    Chapter 2 -- The Twin
    He was her twin.
    Epilogue -- A Year Later
    They married.

- *Right answer:* three chapters, as there are with ` - ` or `—`. NOTES.md allows a title after a dash, and two hyphens are the usual way to type one in a manuscript.
- *What it did:* it saved one chapter with all of the text, so whoever opens chapter 1 gets the twist and the ending. The preview offers "Add 1 chapter", with no warning. `Chapter 2--The Twin` and `Chapter 2- The Twin` do the same.

**2. Two starred-out words are garbled if no space comes between them.** Save a chapter with the line `“Oh, f*ck—sh*t—the oven!”`, and open it as a reader.

- *Right answer:* the line as it was typed. NOTES.md says that a star in the middle of a word only pairs with another in that word.
- *What it did:* it dropped both stars, and showed `“Oh, fck—sht—the oven!”` with "ck—sh" in italics. `F*ck…sh*t` and `F*ck...sh*t` do the same. `F*ck, sh*t` is right.

### For the owner to decide
README.md or NOTES.md names the first five. I tried each of these.
- **A note from the twist's chapter.** With the twist in chapter 5, a reader reacts to 4, opens 5, and gives up with "twin". Once it's marked right, they still count as having got there without guessing. That follows SPEC.md and not the ticket, and is the open question in NOTES.md.
- **One person with two accounts.** Both can be called "Bo", and the author is shown no address, so she can't tell them apart. One read to the end, and the other then guessed the twist. Removing the second left it counted as having foreseen it.
- **"Chapter Four The End"** stays in the chapter before it, with the same harm as bug 1.
- **A reader who opens a chapter before it's revised, and reacts afterward,** isn't labeled "Earlier draft", though they may have read only the old text.
- **Reactions have no allowance.** One account saved 140 MB of them, where README.md plans for 80 MB of chapters. A server with 256 MB then refused that account, and went on saving for others.
- **A deleted book's text was still in the data folder** after a restart. It's gone from the app, but an author may expect "Delete for good" to erase it.
- **An average that ends in a half can round either way.** With 20 ratings, 4.35 shows as 4.3 and 4.45 as 4.5. So one row of a comparison reads 4.0, 4.3 and +0.4.

### What I tried
All of it was on the built server and in Chromium, apart from lost replies and some odd text, which were in `stet eval`.
- **Callers:** a visitor, a stranger, a reader and an admin on the author's calls, and chapter numbers out of range. Racing reactions, opening against giving up, starting a round three times at once, and opening two rounds at once. Killing the server while six people read lost nothing that it had confirmed.
- **Marks:** blank notes, notes on each side of the twist, and double clicks. A reader's open page received nothing when their note was marked.
- **Typing:** one chapter in two tabs, a chapter deleted while it was being edited, drafts across rounds, reloads, and a paste whose reply was lost. Formulas and line breaks in the spreadsheet.
- **Size:** a paste of 160,000 words, and a comparison of 200 chapters at three widths, in which no average touched a ring. With 60 chapters, the Reactions screen took 1 s to open for 30 readers, 5 s for 100 and 11 s for 250.
