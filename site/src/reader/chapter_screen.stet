// One chapter, and then the reader's reaction to it.
import icons { Icon }
import ../../../src/reading { Bookmark, ShownReaction }
import ../layout { Shell }
import ../reaction_parts { Rating, ReactionText }
import ../wording { chapter_name }
import ./giving_up { GiveUpShortcut, GivingUp }
import ./next_step { NextStep }
import ./prose { Prose }
import ./reaction_form { ReactionForm }

view ReadChapter(book_id: Text, number: Int) at "/read/{book_id}/{number}" in Shell {
  live text = await Server.reading.chapter_text(book_id, number)
  live journal = await Server.reading.journal(book_id)
  live bookmark = @journal.bookmark
  var unsealed = ""

  chapter = @journal.chapters.first_where(it => it.number == number) else return

  <title>{chapter_name(number, chapter.title)}</title>
  <div class="page">
    <div class="row">
      <a href="/read/{book_id}" class="with-icon back">
        <Icon name={icons.arrow_left}/>
        {@bookmark.jacket.title}
      </a>
      <GiveUpShortcut bookmark={@bookmark} number={number}/>
    </div>
    <article>
      <div class="chapter-head">
        <p class="eyebrow">
          if @bookmark.jacket.round > 1 { "Round {@bookmark.jacket.round} · " }
          "Chapter {number} of {@bookmark.jacket.chapter_count}"
        </p>
        <h1>
          {if chapter.title.is_blank() { "Chapter {number}" } else { chapter.title }}
        </h1>
      </div>
      <Prose text={@text}/>
    </article>
    if chapter.reaction is some(reaction) {
      <SealedReaction reaction={reaction}/>
    } else if @bookmark.standing is :reading {
      <ReactionForm bookmark={@bookmark} number={number} unsealed={edit @unsealed}/>
    }
    <div class="onward" role="status"><Onward bookmark={@bookmark} number={number}/></div>
    <GivingUp bookmark={@bookmark} number={number} unsealed={@unsealed}/>
  </div>
}

view SealedReaction(reaction: ShownReaction) {
  <div class="card stack sealed">
    <div class="row">
      <h2 class="with-icon"><Icon name={icons.lock_keyhole}/>"Your sealed reaction"</h2>
      <div class="end"><Rating interest={reaction.interest}/></div>
    </div>
    <ReactionText reaction={reaction}/>
  </div>
}

view Onward(bookmark: Bookmark, number: Int) {
  if number < bookmark.progress.opened {
    <a class="button" href="/read/{bookmark.book_id}/{number + 1}">"On to chapter {number + 1}"</a>
  } else if bookmark.progress.has_reacted or bookmark.standing is :gave_up | :moved_on {
    <NextStep bookmark={bookmark}/>
  }
}
