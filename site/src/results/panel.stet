// A card for one chart, headed by what its figures say.
import ./findings { Finding }

pub view Panel(topic: Str, finding: Finding, children: view()) {
  <div class="card stack panel" role="region" aria-label={topic}>
    <div>
      <p class="eyebrow">{topic}</p>
      <h2>{finding.headline}</h2>
      <p class="muted detail">{finding.detail}</p>
    </div>
    children()
  </div>
}
