// A chart of the chamber's temperature. In its drawing, x is in ticks and y in tenths of a degree.
import ../rules/calendar { Tick }
import ../rules/clutch { coolest_accepted, warmest_accepted }
import ../rules/egg { coolest_safe, warmest_safe }
import ../rules/reading { Reading }

const top = 410
const bottom = 270

// Something to name along the bottom of the chart.
pub data Mark { key tick: Int, label: Text }

fn y_of(reading: Reading) -> Int { top - reading.clamp(bottom, top) }

fn points(start: Tick, readings: [Reading]) -> Text {
  List.filled_by(readings.size, offset => "{start + offset},{y_of(readings[offset])}").join(" ")
}

expect points(36, [340, 500, 100]) == "36,70 37,0 38,140"

pub view Chart(label: Str, from: Int, to: Int, marks: List<Mark>, children: view()) {
  <div class="chart">
    for reading in [warmest_safe, warmest_accepted, coolest_accepted, coolest_safe] {
      <span class="level" style.top="{F64(y_of(reading)) * 100.0 / F64(top - bottom)}%">
        "{reading / 10}°"
      </span>
    }
    <svg
      viewBox="{from} 0 {to - from} {top - bottom}"
      preserveAspectRatio="none"
      role="img"
      aria-label={label}
    >
      <rect class="too-hot" x={from} width={to - from} y="0" height={y_of(warmest_safe)}/>
      <rect
        class="ideal"
        x={from}
        width={to - from}
        y={y_of(warmest_accepted)}
        height={warmest_accepted - coolest_accepted}
      />
      <rect
        class="too-cold"
        x={from}
        width={to - from}
        y={y_of(coolest_safe)}
        height={coolest_safe - bottom}
      />
      children()
    </svg>
    for mark in marks if from < mark.tick < to {
      <span class="mark" style.left="{F64(mark.tick - from) * 100.0 / F64(to - from)}%">
        {mark.label}
      </span>
    }
  </div>
}

pub type Kind = past | expected | superseded

pub view Curve(kind: Kind, start: Tick, readings: List<Reading>) {
  <polyline class="curve-{kind.name}" points={points(start, readings)}/>
}
