// A chart of the chamber's temperature. In its drawing, x is in ticks and y in tenths of a degree.
import ../rules/clutch { coolest_accepted, warmest_accepted }
import ../rules/egg { coolest_safe, warmest_safe }
import ./plot { Curve, Scale }

// Over a wider span than this, labels that are 2° apart would overlap, so they take two columns.
const widest_uncrowded = 190

// Those in one column are 4° apart. If need be the chart grows, so that 4° is as high as a label.
const least_ems_per_tenth = 0.031

// Something to name along the bottom of the chart.
pub data Mark { key tick: Int, label: Text }

fn points(curve: Curve, scale: Scale) -> Text {
  List
    .filled_by(
      curve.readings.size,
      offset => "{curve.start + offset},{scale.y_of(curve.readings[offset])}",
    )
    .join(" ")
}

test "a reading beyond the usual span is drawn where it belongs" {
  curve = Curve { role: :past, start: 36, readings: [340, 500, 100] }
  expect points(curve, Scale([curve])) == "36,165 37,5 38,405"
}

// The children are drawn behind the curves.
pub view Chart(
  label: Str,
  from: Int,
  to: Int,
  marks: List<Mark>,
  curves: List<Curve>,
  children: view(),
) {
  live scale = Scale(curves)
  live height = @scale.height()

  <div class="chart" class.crowded={@height > widest_uncrowded}>
    for reading in [warmest_safe, warmest_accepted, coolest_accepted, coolest_safe] {
      <span
        class="level"
        class.outer={reading == warmest_safe or reading == coolest_safe}
        style.top="{F64(@scale.y_of(reading)) * 100.0 / F64(@height)}%"
      >
        "{reading / 10}°"
      </span>
    }
    <svg
      viewBox="{from} 0 {to - from} {@height}"
      preserveAspectRatio="none"
      style.min-height="{F64(@height) * least_ems_per_tenth}em"
      role="img"
      aria-label={label}
    >
      <rect class="too-hot" x={from} width={to - from} y="0" height={@scale.y_of(warmest_safe)}/>
      <rect
        class="ideal"
        x={from}
        width={to - from}
        y={@scale.y_of(warmest_accepted)}
        height={warmest_accepted - coolest_accepted}
      />
      <rect
        class="too-cold"
        x={from}
        width={to - from}
        y={@scale.y_of(coolest_safe)}
        height={coolest_safe - @scale.bottom}
      />
      children()
      for curve in curves {
        <polyline class="curve-{curve.role.name}" points={points(curve, @scale)}/>
      }
    </svg>
    for mark in marks if from < mark.tick < to {
      <span class="mark" style.left="{F64(mark.tick - from) * 100.0 / F64(to - from)}%">
        {mark.label}
      </span>
    }
  </div>
}
