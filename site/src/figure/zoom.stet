// Which stretch of time the figure shows.
import ../rules/ages { Span }
import ../rules/branches { Branch, taxa_in }
import ../state
import ./frames { Frame, frame_around }

// A zoom lapses when the study's extent changes, so that new finds are never out of sight.
data Zoom { within: Frame, to: Frame }

var latest: Zoom? = none

live whole = frame_around(state.study.finds.map(find => find.age))
pub live frame = if @latest is some(it) and it.within == @whole { it.to } else { @whole }
pub live is_zoomed = @frame != @whole

pub fn show_span(span: Span) { show([span]) }

// Takes in the branch's finds and its ghost lineage.
pub fn show_branch(branch: Branch) {
  taxa = Set.of(taxa_in([branch]))
  var spans = state.study.finds.filter(find => taxa.has(find.taxon)).map(find => find.age)
  if state.survey.readings.get(branch.taxon.name)?.ghost?.possible() is some(gap) {
    spans.push(gap)
  }

  show(spans)
}

fn show(spans: [Span]) { @latest = Zoom { within: @whole, to: frame_around(spans) } }

pub fn show_all() { @latest = none }
