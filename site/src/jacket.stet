// A book's cover and blurb, with something to do below them.
import ../../src/invitations { Jacket }
import ./cover { Cover }
import ./wording { byline }

pub view BookJacket(jacket: Jacket, children: view()) {
  live length = jacket.chapter_count.with_noun("chapter", "chapters")

  <div class="jacket">
    <Cover title={jacket.title}/>
    <div class="about">
      <h1>{jacket.title}</h1>
      <p class="muted">
        "{byline(jacket)} · {@length}{if jacket.is_complete { "" } else { " so far" }}"
      </p>
      if not jacket.blurb.is_blank() { <p class="blurb">{jacket.blurb}</p> }
      children()
    </div>
  </div>
}
