# Notes

## Open questions
None.

## Rules that must always hold

### Who may see and do what
- Anyone may make an account. The same person may write some books and read others.
- **An author** sees everything about her own books. Only she can change a book, its chapters, its twist or its invitation link, mark its guesses and parting notes, remove its readers, start or compare its rounds, or delete it. She can't be one of its readers.
- **A reader** sees a book's title, blurb, author and number of chapters, the number of its round if that's after the first, the chapters that they have opened, and their own reactions. They never see a chapter that they haven't opened, not even its title. They never see the author's note on the twist, which chapter she says reveals it, how a guess was marked, whether a parting note was, anything about another reader, or anything of a round that they weren't invited to.
- **Someone with the invitation link** sees the title, blurb, author, number of chapters and any round's number after the first, and may join as a reader.
- **Anyone else** sees nothing of a book. That includes staff and admins, who only look after accounts.

### Reading
- I can't open a chapter until I've reacted to the one before it.
- Nobody can react, open a chapter or give up in my name.
- I can only react to the last chapter that I opened, so no reaction is colored by a later chapter.
- My words reach the author only as they stood when I confirmed them.
- Nobody can edit my reaction, not even me. It only goes if the whole book is deleted.
- I can only give up once I've opened a chapter, and not after I've finished.
- Once I've given up, that's final, and I can't open or react to anything more.
- Marking my parting note never changes what it says, or that I gave up, where or why.
- Once I open the first chapter of another round, my part in the round that I had been reading is over for good. I can't open, react or give up there any more. I'm asked to confirm that first, even if I had finished, given up or been removed there, unless that round has been deleted.
- A chapter that anyone has opened may be revised, but not moved or deleted. I can always reread one that I've opened, unless I'm removed or the book is deleted.

### Pasting
- Every line of a paste that shows anything begins a chapter, is in one, or is listed as left out.

### Rounds
- Each round is a book of its own, under every rule here, including the allowance.
- Starting, editing or deleting a round never changes another round's chapters or results.
- A round's number never changes, and is never used again in that book.

### Allowance
- Nothing that I do takes my account over its allowance, or further over it.
- An allowance never stops anyone from joining a book, reading, reacting or giving up, or an author from marking guesses or parting notes.

### Results
- I count as having quit only if I said that I was giving up, however long I take. Moving on to another round never counts as quitting.
- A round's results count only what I did before I opened a chapter of any other round, even one that has since been deleted.
- I count as having foreseen the twist only if the author marked as right a guess or a parting note that I wrote before I opened the twist's chapter.
- My parting note never counts as foresight if I had opened the twist's chapter, whether or not I reacted to that.

## Other rules that a user would notice
- Interest is rated from 1 to 5. A guess is required, except after the last chapter of a book that the author has marked as complete. A note to the author is optional.
- A reader who has reacted to every chapter has *finished* if the book is marked as complete, and is otherwise *caught up*. If a chapter is added, they're reading again, unless they've moved on.
- A reader quits *at* the last chapter that they opened, and can still reread up to there.
- The *biggest drop* in interest is at the chapter that lost the most points against the one before, added up over just the readers who rated both. So neither slower readers nor one who's far ahead distort it. A tie goes to the earlier chapter.
- A reader who has guessed the twist counts as knowing it from then on, whatever they guess later. A guess that isn't marked yet doesn't count as right.
- The twist is *obvious* at the first chapter by which more than half of the readers who reacted to that chapter, and at least two, had guessed it.
- A reaction or a quit is labeled as being to an *earlier draft*, on the screen and in the spreadsheet, if it was saved before its chapter's text last changed. When its reader opened the chapter doesn't matter, and the charts mix all drafts.
- The quitting chart shows each count of those who gave up above its bar, however many readers there are. Any other count that doesn't fit is left to the tooltip, and none is drawn cut off.
- A chart that's wider than its screen says so at the edge where it goes on, and gives its number of chapters.
- The Readers screen says "No right guess" of a fresh reader who opened the twist's chapter without one. It says "Not marked yet" instead while any of their guesses from before that chapter is unmarked.
- The author can change her marks, and which chapter has the twist, at any time. The results follow. If she deletes the twist's chapter, her note stays, and she has to choose a chapter again.
- A reader who is removed can't see the book, or get back in by the link, until the author lets them back in. The link tells them so, and has no button to join or read. Their ratings and guesses stay in the results, and being removed isn't quitting. The link goes on working for everyone else.
- Two accounts of one person can't be told apart, so someone could read ahead with one and guess with the other. The author sees who has joined, and can remove anyone.
- Making a new invitation link, or turning it off, stops the old one and keeps the readers who have joined.
- An account's *allowance* is 50 books of its own, with 20,000,000 characters of chapter text among them all. Characters are counted as for a chapter's limit, and titles, notes and reactions don't count.
- A new book, chapter, paste or revision that would go over the allowance is refused whole, with a message that gives the limit and says that deleting a book makes room. What she typed stays on the screen.
- Deleting or shortening makes room at once. An account that's already over keeps everything, and may do anything that doesn't raise the figure that's over.
- A book has at most 200 chapters, each of up to 200,000 characters. One paste can add up to 8 MB, counted as it's sent, where a line break or a straight double quote takes two bytes. A larger one adds nothing and stays on the screen, and she's told to paste it in parts.
- Chapters are numbered by their place, so a prologue is chapter 1.
- A pasted manuscript is split at a line that is "Chapter" and a number, "Prologue" or "Epilogue". It may have `#` marks before it, and a title after a colon or a dash, or after a number's period. After a number in digits, a space and a capital letter also begin a title. Such a number may have a decimal part, which is never part of the title. Any other line that begins with a single `# ` is a heading too, and no line of over 120 characters is one. Any text before its first heading becomes a chapter, and a heading with no text is left out. The preview lists each line that will be.
- A heading's dash may be typed as two or more hyphens, or as one with a space on either side or both.
- Characters that show nothing, such as a zero-width space or a direction mark, never decide whether a line is a heading, even by its length, and are no text by themselves. A typographic hyphen counts as a plain one. A chapter's text and the inside of its title keep both as typed. If that takes a title over 120 characters, the paste is refused, and she's told which title to type again.
- In a chapter, each line is a paragraph, `*stars*` make italics, and a line such as `***` is a scene break. A star in the middle of a word only pairs with another in that word, and a line whose stars don't all pair up is shown as it was typed. Two words with only punctuation or symbols between them, other than an apostrophe, are still two words.

### Parting notes
- A *parting note* is the one that a reader leaves on giving up. On the Reactions screen it has a "Right" button, and pressing that again takes the mark away. There's no "Wrong".
- If a reader gives up, by either button, with a reaction typed and not sealed, their parting note starts with its guess and then its note, each beginning on its own line, leaving out a blank one. They may change or clear it. One of over 2,000 characters is refused until they shorten it, and is never cut. No rating or reaction is saved.
- "Keep reading" leaves their reaction as they had typed it, and forgets the parting note, which starts afresh each time.
- Once they've given up, that screen doesn't say that their text may not have been saved. Another tab or device that they had typed in still quotes what was there.
- A blank note can't be marked, and nor can one from a reader who reacted to no chapter. They have no button, and trying is refused.
- A marked note counts as a right guess made after the last chapter that its reader reacted to, in the twist's chart, headline and totals, on the Readers screen and in the comparison. A reader still counts once, from their earliest right guess.
- One from a reader who had opened the twist's chapter can still be marked, though it's too late to count.
- An unmarked note is never still to mark, and "Mark the rest wrong" leaves it alone.
- A marked note stays under the chapter where its reader gave up. The "Right" tab lists and counts it. In the spreadsheet, the quit's row has the mark "right", or "right, but too late".

### Rounds
- A new book is round 1. Its author starts the next round from the latest one that remains. That copies the title, blurb, chapters, twist and whether the book is complete, but no readers, reactions, marks or link.
- Each round has its own card on a shelf. Being removed from one round doesn't keep a reader out of another.
- A reader is *fresh* in the first round in which they open a chapter, and *returning* in every other, earlier or later, even one that they've only joined. Until they open a chapter, they're fresh in all. This is remembered until the book's last round is deleted.
- Returning readers read by the usual rules. Their reactions and quits are shown, labeled "Returning" on the Reactions and Readers screens and in the spreadsheet's last column.
- They're left out of every chart, headline, total and comparison, and the results and the author's shelf say how many were. Their guesses and parting notes can be marked, but never foresee the twist, and don't count as still to mark. The "All" and "Right" tabs count what they list, which includes theirs.
- A reader whose part in a round has ended can still reread there, and their results stay. Unless they finished, gave up or were removed, they show as "Moved on", and are charted as a removed reader is.
- Whether they finished goes by the round as it is now. One who had finished shows as "Moved on" once a chapter is added to it, and one who was caught up has finished once it's marked as complete.

### Comparing rounds
- A round can be compared with any earlier one, by default the nearest. A copied chapter is the same chapter in every round, however it's moved, retitled or rewritten, and an added one is new, whatever its title.
- In any round after the first, the paste screen and the question before deleting a chapter say that an added chapter is never compared with an old one, and that to revise one she should edit its copy.
- If two rounds share no chapter, as when either is empty, the headline is "These rounds have no chapters in common", with that advice under it.
- The table has this round's chapters in order, and then those that are only in the earlier round, in its order. A chapter that's in both goes by its title in this round.
- The change in a chapter's average is shown if both rounds have at least two ratings of it. It's worked out before rounding, and shown to one decimal, with halves away from zero. One that rounds to 0.0 has no sign.
- In the chart, this round's average is printed above its dot, or below it if the earlier round's ring is higher. It never covers any part of a ring.
- The headline names the chapter that gained most and the one that lost most, if any did, by the unrounded change. A tie goes to the earlier chapter in this round.
- For each round, it says how many finished, gave up and foresaw the twist, by which chapter that was obvious, and how many guesses are still to mark.
