// Where an author moves between a book's rounds, compares them, and starts the next.
import icons { Icon }
import router
import widgets/dialog
import ../../../src/rounds { Rounds }

pub view RoundBar(book_id: Text, rounds: Rounds) {
  fn ask() {
    detail = "It gets a copy of this round's chapters and twist for you to revise, and has its own readers and link. This round carries on as it is."
    if await dialog.confirm(
      "Start round {rounds.next_number}?",
      detail: detail,
      accept: "Start it",
    ) {
      start_round(book_id)
    }
  }

  <div class="row round-bar">
    <nav aria-label="Rounds">
      for round in rounds.remaining {
        <a href="/books/{round.book_id}" aria-current={if round.book_id == book_id { "true" }}>
          "Round {round.number}"
        </a>
      }
    </nav>
    if rounds.remaining.first()?.book_id != book_id {
      <a
        class="button ghost small"
        href="/books/{book_id}/compare"
        aria-current={if router.segments().get(2) == "compare" { "page" }}
      >
        <Icon name={icons.git_compare_arrows}/>
        "Compare rounds"
      </a>
    }
    if rounds.remaining.last()?.book_id == book_id {
      <button class="ghost small" on.click={await ask()}>
        <Icon name={icons.plus}/>
        "Start round {rounds.next_number}"
      </button>
    }
  </div>
}

// Starting a round takes away the button, so this has to outlive it.
action start_round(book_id: Text) {
  skip if running

  id = await Server.rounds.start(book_id)
  router.push("/books/{id}/chapters")
}
