# Notes

## Rules that must always hold

### Who may see and do what
- Anyone may make an account. The same person may write some books and read others.
- **An author** sees everything about her own books. Only she can change a book, its chapters, its twist or its invitation link, mark its guesses and parting notes, remove its readers, start or compare its rounds, or delete it. She can't be one of its readers.
- **Someone with the invitation link** sees a book's title, blurb, author and number of chapters, and the number of its round if that's after the first. They may join as a reader.
- **A reader** also sees the chapters that they have opened, and their own reactions. They never see a chapter that they haven't opened, not even its title. They never see the author's note on the twist, which chapter she says reveals it, how a guess or a parting note was marked, anything about another reader, or anything of a round that they weren't invited to.
- **Anyone else** sees nothing of a book. That includes staff and admins, who only look after accounts.

### A reader's word
- I can't open a chapter until I've reacted to the one before it, and I can only react to the last one that I opened.
- Nobody can react, open a chapter or give up in my name, and my words reach the author only as they stood when I confirmed them.
- Nobody can edit my reaction, not even me. It only goes if the whole book is deleted.
- I can only give up once I've opened a chapter, and not after I've finished. That's final, and I can't open or react to anything more. Marking my parting note never changes what it says, or that I gave up, where or why.
- Once I open the first chapter of another round, I can never again open, react or give up in the round that I had been reading. I'm asked to confirm that first, even if I had finished, given up or been removed there, unless that round has been deleted.
- A chapter that anyone has opened may be revised, but not moved or deleted. I can always reread one that I've opened, unless I'm removed or the book is deleted.

### What counts
- I count as having quit only if I said that I was giving up. Being slow, being removed and moving on to another round never count.
- I count as having foreseen the twist only if the author marked as right a guess or a parting note that I wrote before I opened the twist's chapter, whether or not I reacted to that chapter.
- A round's results count only what I did before I opened a chapter of any other round, even one that has since been deleted.

### An author's work
- Every line of a paste that shows anything begins a chapter, is in one, or is listed as left out.
- Each round is a book of its own, under every rule here. Starting, editing or deleting one never changes another's chapters or results.
- A round's number never changes, and is never used again in that book.
- Nothing that she does takes her account over its allowance, or further over it. An allowance never stops anyone from joining a book, reading, reacting, giving up or marking.

## Other rules that a user would notice

### Chapters
- Chapters are numbered by their place, so a prologue is chapter 1.
- In a chapter, each line is a paragraph, and a line such as `***` is a scene break. A star in the middle of a word only pairs with another in that word, and a line whose stars don't all pair up is shown as it was typed. Two words with only punctuation or symbols between them, other than an apostrophe, are still two words.
- The author can change which chapter has the twist at any time, and the results follow. If she deletes that chapter, her note stays, and she has to choose a chapter again.

### Pasting
- A heading is a line that is "Chapter" and a number, "Prologue" or "Epilogue". It may have `#` marks before it, and a title after a colon or a dash, or after a number's period. After a number in digits, a space and a capital letter also begin a title. Such a number may have a decimal part, which is never part of the title. Any other line that begins with a single `# ` is a heading too, and no line of over 120 characters is one.
- A heading's dash may be typed as two or more hyphens, or as one with a space on either side or both.
- Any text before the first heading becomes a chapter. A heading with no text is left out, and the preview lists it.
- Characters that show nothing, such as a zero-width space or a direction mark, never decide whether a line is a heading, even by its length, and are no text by themselves. A typographic hyphen counts as a plain one. A chapter's text and the inside of its title keep both as typed. If that takes a title over 120 characters, the paste is refused, and she's told which title to type again.
- A paste's 8 MB are counted as it's sent, where a line break or a straight double quote takes two bytes. If it's larger, she's told to paste it in parts.

### The allowance
- Its characters are counted as for a chapter's limit. Titles, notes and reactions don't count.
- A new book, round, chapter, paste or revision that would go over it is refused, with a message that gives the limit and says that deleting a book makes room.
- Whatever is refused for its size is refused whole, and what she typed stays on the screen.
- Deleting or shortening makes room at once. An account that's already over keeps everything, and may do anything that doesn't raise the figure that's over.

### Who reads
- Making a new invitation link, or turning it off, stops the old one and keeps the readers who have joined.
- A reader who is removed can't see the book, or get back in by the link, until the author lets them back in. The link tells them so, and has no button to join or read. Their ratings and guesses stay in the results, and the link goes on working for everyone else.
- Interest is rated from 1 to 5. A guess is required, except after the last chapter of a book that the author has marked as complete. A note to the author is optional.
- A reader who has reacted to every chapter has *finished* if the book is marked as complete, and is otherwise *caught up*. That goes by the book as it is now, even for one who has moved on. So once a chapter is added they're reading again, or show as "Moved on".

### Giving up
- A reader quits *at* the last chapter that they opened.
- If they give up, by either button, with a reaction typed and not sealed, their parting note starts with its guess and then its note, each beginning on its own line, leaving out a blank one. They may change or clear it. One of over 2,000 characters is refused until they shorten it, and is never cut. No rating or reaction is saved.
- "Keep reading" leaves their reaction as they had typed it, and forgets the parting note, which starts afresh each time.
- Once they've given up, that screen doesn't say that their text may not have been saved. Another tab or device that they had typed in still quotes what was there.

### Marking
- The author can change her marks at any time, and the results follow. A guess that isn't marked yet doesn't count as right.
- A parting note has a "Right" button, and pressing that again takes the mark away. There's no "Wrong", so a note is never still to mark, and "Mark the rest wrong" leaves it alone.
- A blank note can't be marked, and nor can one from a reader who reacted to no chapter. They have no button, and trying is refused. Any other can be, even if it's too late to count.
- A marked note that's in time counts as a right guess made after the last chapter that its reader reacted to, in the twist's chart, headline and totals, on the Readers screen and in the comparison.
- A marked note stays under the chapter where its reader gave up. The "Right" tab lists and counts it. In the spreadsheet, the quit's row has the mark "right", or "right, but too late".
- A reaction or a quit is labeled as being to an *earlier draft*, on the screen and in the spreadsheet, if it was saved before its chapter's text last changed. When its reader opened the chapter doesn't matter, and the charts mix all drafts.

### Results
- The *biggest drop* in interest is at the chapter that lost the most points against the one before, added up over just the readers who rated both. A tie goes to the earlier chapter.
- A reader counts once, as knowing the twist from their earliest right guess on, whatever they guess later.
- The twist is *obvious* at the first chapter by which more than half of the readers who reacted to that chapter, and at least two, had guessed it.
- The Readers screen says "No right guess" of a fresh reader who opened the twist's chapter without one. It says "Not marked yet" instead while any of their guesses from before that chapter is unmarked.
- The quitting chart shows each count of those who gave up above its bar, however many readers there are. Any other count that doesn't fit is left to the tooltip, and none is drawn cut off.
- A chart that's wider than its screen says so at the edge where it goes on, and gives its number of chapters.

### Rounds
- A new book is round 1. Its author starts the next round from the latest one that remains. That copies the title, blurb, chapters, twist and whether the book is complete, but no readers, reactions, marks or link.
- Each round has its own card on a shelf. Being removed from one round doesn't keep a reader out of another.
- A reader is *fresh* in the first round in which they open a chapter, and *returning* in every other, earlier or later, even one that they've only joined. Until they open a chapter, they're fresh in all. This is remembered until the book's last round is deleted.
- Returning readers read by the usual rules. Their reactions and quits are shown, labeled "Returning" on the Reactions and Readers screens and in the spreadsheet's last column.
- They're left out of every chart, headline, total and comparison, and the results and the author's shelf say how many were. Their guesses and parting notes can be marked, but never foresee the twist, and don't count as still to mark. The "All" and "Right" tabs count what they list, which includes theirs.
- A reader's results stay in a round that they've left. Unless they finished, gave up or were removed, they show there as "Moved on", and are charted as a removed reader is.

### Comparing rounds
- A round can be compared with any earlier one, by default the nearest. A copied chapter is the same chapter in every round, however it's moved, retitled or rewritten.
- In any round after the first, the paste screen and the question before deleting a chapter say that an added chapter is never compared with an old one, and that to revise one she should edit its copy. If two rounds share no chapter, as when either is empty, the headline is "These rounds have no chapters in common", with that advice under it.
- The table has this round's chapters in order, and then those that are only in the earlier round, in its order. A chapter that's in both goes by its title in this round.
- The change in a chapter's average is shown if both rounds have at least two ratings of it. It's worked out before rounding, and shown to one decimal, with halves away from zero. One that rounds to 0.0 has no sign.
- In the chart, this round's average is printed above its dot, or below it if the earlier round's ring is higher. It never covers any part of a ring.
- The headline names the chapter that gained most and the one that lost most, if any did, by the unrounded change. A tie goes to the earlier chapter in this round.
- For each round, it says how many finished, gave up and foresaw the twist, by which chapter that was obvious, and how many guesses are still to mark.
