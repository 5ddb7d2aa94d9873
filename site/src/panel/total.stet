// The headline: how much history the tree on show says is missing.
import ../dialogs/place_by_genus
import ../rules/ages { Length }
import ../state

pub view Total() {
  live total = state.survey.total

  <section class="total plate" aria-label="Total">
    <h2>"Missing history"</h2>
    <div role="status">
      <p class="amount"><strong>{@total.text()}</strong>" "<span>"million years"</span></p>
      <p class="change">
        if state.earlier_total is some(earlier) {
          {comparison(earlier, @total)}
        } else {
          "The least and the most that the finds’ ages allow."
        }
      </p>
      if state.survey.is_in_pieces() {
        <p class="pieces">
          "The outline is in {state.survey.pieces} pieces, with no gaps counted between them. "
          "Drag one onto another to join them."
        </p>
      }
    </div>
    if state.survey.is_in_pieces() and place_by_genus.can_place {
      <button class="small" on.click={place_by_genus.open()}>"Place by genus…"</button>
    }
  </section>
}

fn comparison(earlier: Length, now: Length) -> Text {
  if earlier == now { return "The last change made no difference." }
  if earlier.text() == now.text() { return "The last change made only a slight difference." }
  "It was {earlier.text()} before the last change."
}
