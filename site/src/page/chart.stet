// The spectrum along a route, with a row for each color and a column for each fiber. It uses the
// same marks as the map: a tube for a gap, a line for a beam, and a cross where a color is stopped.
import ../rules/optics { Color }
import ../rules/spectrum { Slot, Spectrum }

const width = 280.0
const margin = 20.0
const top = 28.0
const row_height = 14.0

// With more stops than this, there's room only for each city's initial.
const most_full_names = 6

pub table ink_of(color: Color) -> Literal {
  :red    => "#ff5252"
  :orange => "#ff9636"
  :yellow => "#f5e042"
  :green  => "#55e86e"
  :cyan   => "#35dcf5"
  :blue   => "#5c8aff"
  :violet => "#c46bff"
}

fn x_of(stop: Size, spectrum: Spectrum) -> F64 {
  margin + (width - 2.0 * margin) * F64(stop) / F64(spectrum.gaps.size)
}

fn y_of(color: Color) -> F64 { top + F64(Int(color)) * row_height }

fn describe(spectrum: Spectrum) -> Text {
  lines = List.filled_by(spectrum.gaps.size, i => {
    free = if spectrum.gaps[i].is_empty() {
      "nothing"
    } else {
      spectrum.gaps[i].map(color => color.name).join(", ")
    }

    "Free from {spectrum.route.stops[i].title} to {spectrum.route.stops[i + 1].title}: {free}."
  })

  lines.join(" ")
}

// `path` has the color of the accepted beam on each fiber, and is empty for a refusal.
pub view Chart(spectrum: Spectrum, path: [Color]) {
  <svg class="chart" viewBox="0 0 {width} 122" role="img" aria-label={describe(spectrum)}>
    for i, city in spectrum.route.stops key i {
      x = x_of(i, spectrum)
      has_converter = spectrum.converters.has(city)
      <line class="stop" class.converter={has_converter} x1={x} x2={x} y1="19" y2="121"/>
      <text x={x} y="11">
        if has_converter { "△" }
        if spectrum.route.stops.size <= most_full_names {
          {city.title}
        } else {
          {city.title.first_bytes(1)}
        }
      </text>
    }
    for i in 0..spectrum.gaps.size {
      for color in Color.all key color {
        <Cell
          left={x_of(i, spectrum)}
          right={x_of(i + 1, spectrum)}
          color={color}
          slot={spectrum.slot(i, color)}
          is_refused={path.is_empty()}
        />
      }
    }
    for i, color in path key i {
      x = x_of(i, spectrum)
      if i > 0 and path[i - 1] != color {
        <line class="beam" x1={x} x2={x} y1={y_of(path[i - 1])} y2={y_of(color)} stroke="white"/>
      }
      <line
        class="beam"
        x1={x}
        x2={x_of(i + 1, spectrum)}
        y1={y_of(color)}
        y2={y_of(color)}
        stroke={ink_of(color)}
      />
    }
  </svg>
}

view Cell(left: F64, right: F64, color: Color, slot: Slot, is_refused: Bool) {
  y = y_of(color)

  <g stroke={ink_of(color)} fill={ink_of(color)} class.quiet={not is_refused}>
    if slot is :reached | :stranded {
      <rect
        class="gap"
        class.stranded={is_refused and slot == :stranded}
        x={left + 2.0}
        y={y - 4.5}
        width={right - left - 4.0}
        height="9"
        rx="4.5"
      />
    } else {
      <line class="taken" x1={left} x2={right} y1={y} y2={y}/>
    }
    if is_refused and slot == :blocking {
      <path class="cross" d="M{left + 5.0} {y - 3.0} l6 6 m0 -6 l-6 6"/>
    }
  </g>
}
