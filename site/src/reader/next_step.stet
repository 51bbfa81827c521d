// Offers a reader whatever comes next, or says why nothing does.
import icons { Icon }
import router
import widgets/dialog
import ../../../share/refusals { would_move_on }
import ../../../src/reading { Bookmark }

pub view NextStep(bookmark: Bookmark) {
  live opened = bookmark.progress.opened
  live author = bookmark.jacket.author

  match bookmark.standing {
    :not_started if bookmark.jacket.chapter_count == 0 => <p class="alert">
      "{@author} hasn't added the first chapter yet."
    </p>
    :not_started => <OpenButton book_id={bookmark.book_id} number={1}/>
    :reading if bookmark.progress.has_reacted => <OpenButton
      book_id={bookmark.book_id}
      number={@opened + 1}
    />
    :reading => <a class="button primary" href="/read/{bookmark.book_id}/{@opened}">
      "Continue chapter {@opened}"
    </a>
    :caught_up => <p class="alert">"You're caught up. {@author} has more to come."</p>
    :finished => <p class="alert success">"You've finished the book. Thank you for reading it."</p>
    :removed => {}
    :moved_on => <p class="alert">
      "You've moved on to another round, but you can still reread this one."
    </p>
    :gave_up => <p class="alert">"You gave up at chapter {@opened}. Thank you for being honest."</p>
  }
}

view OpenButton(book_id: Text, number: Int) {
  // Opening a chapter replaces this button, so the action outlives it.
  <button class="primary" on.click={open_chapter(book_id, number)}>
    <Icon name={icons.book_open}/>
    "Open chapter {number}"
  </button>
}

action open_chapter(book_id: Text, number: Int) {
  skip if running

  // Only the server knows for sure whether there's anything to ask, as another tab may have read
  // on.
  await Server.reading.open(book_id, number) catch refusal {
    if refusal.code != would_move_on { fail refusal }
    detail = "This ends your part in the round that you were reading, for good. What you said there stays, but you can't open more chapters, react or give up there."
    if not await dialog.confirm("Move on to this round?", detail: detail, accept: "Move on") {
      return
    }

    await Server.reading.open(book_id, number, true)
  }

  router.push("/read/{book_id}/{number}")
}
