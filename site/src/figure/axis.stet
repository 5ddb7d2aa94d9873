// The time scale above the figure, and its bands behind the rows.
import ../rules/ages { Span, in_millions }
import ../rules/timescale { Interval, epochs, periods, stages }
import ./frames { Frame }

pub view Axis(frame: Frame, on.pick: Span) {
  <div class="axis">
    <Ribbon frame={frame} intervals={periods} level="periods" on.pick={on.pick(value)}/>
    <Ribbon frame={frame} intervals={finest(frame)} level="stages" on.pick={on.pick(value)}/>
    <div class="ticks">
      for age in frame.ticks() {
        place = frame.place(age) else continue
        <span class="tick" style.left="{place}%">{in_millions(age)}</span>
      }
    </div>
  </div>
}

view Ribbon(frame: Frame, intervals: [Interval], level: Literal, on.pick: Span) {
  <div class="ribbon {level}">
    for interval in intervals {
      extent = frame.extent(interval.span) else continue
      <button
        class="plain interval"
        aria-label="Zoom to the {interval.name}"
        style.left="{extent.left}%"
        style.width="{extent.width}%"
        style.--tint={interval.period.color}
        data-tip="{interval.name}, {interval.span.text()} Ma"
        on.click={on.pick(interval.span)}
      >
        <span>{interval.name}</span>
      </button>
    }
  </div>
}

pub view Bands(frame: Frame) {
  <div class="bands" aria-hidden="true">
    for interval in finest(frame) {
      extent = frame.extent(interval.span) else continue
      <span
        style.left="{extent.left}%"
        style.width="{extent.width}%"
        style.--tint={interval.period.color}
      ></span>
    }
  </div>
}

// Stages give way to epochs when there are too many in view to read.
fn finest(frame: Frame) -> List<Interval> {
  in_view = stages.count(stage => frame.extent(stage.span) is not none)
  if in_view <= 10 { stages } else { epochs }
}
