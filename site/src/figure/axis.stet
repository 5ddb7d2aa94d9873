// The time scale above the figure, and its bands behind the rows.
import ../rules/ages { in_millions }
import ../rules/timescale { Interval, epochs, periods, stages }
import ./frames { Frame }

pub view Axis(frame: Frame) {
  <div class="axis">
    <Ribbon frame={frame} intervals={periods} level="periods"/>
    <Ribbon frame={frame} intervals={finest(frame)} level="stages"/>
    <div class="ticks">
      for age in frame.ticks() {
        place = frame.place(age) else continue
        <span class="tick" style.left="{place}%">{in_millions(age)}</span>
      }
    </div>
  </div>
}

view Ribbon(frame: Frame, intervals: [Interval], level: Literal) {
  <div class="ribbon {level}">
    for interval in intervals {
      extent = frame.extent(interval.span) else continue
      <span
        class="interval"
        style.left="{extent.left}%"
        style.width="{extent.width}%"
        style.--tint={interval.period.color}
        data-tip="{interval.name}, {interval.span.text()} Ma"
      >
        <span>{interval.name}</span>
      </span>
    }
  </div>
}

pub view Bands(frame: Frame) {
  <div class="bands" aria-hidden="true">
    for interval in finest(frame) {
      extent = frame.extent(interval.span) else continue
      <span
        style.left="{extent.left}%"
        style.width="{extent.width}%"
        style.--tint={interval.period.color}
      ></span>
    }
  </div>
}

// Stages give way to epochs when there are too many in view to read.
fn finest(frame: Frame) -> List<Interval> {
  in_view = stages.count(stage => frame.extent(stage.span) is not none)
  if in_view <= 10 { stages } else { epochs }
}
