// Charts how far apart the two ends of the chain were at the end of each season.
import ../game
import ../rules/duck { Temperament }
import ../rules/ring { Ring }
import ../rules/story { Gap, gap_of, stretches_of }

// The edges of the plot. timeline.css lines the slider up with the first two.
const left = 22.0
const right = 388.0
const top = 16.0
const bottom = 84.0

// With more seasons than this, their dots would run together.
const most_dots = 40

// `seasons` has the ponds from season `first` on, and `temperaments` has one for each of them.
pub view GapChart(seasons: [Ring], temperaments: [Temperament], first: Int, season: Int) {
  live gaps = seasons.map(gap_of)
  live sizes = @gaps.map(gap => gap?.pair.differences())
  live allowed = temperaments[season - first].allowed
  live most_allowed =
    temperaments.map(one => one.allowed).max() else panic("there's a first season")
  live highest = max(@most_allowed + 1, @sizes.filter_map(size => size).max() else 0)
  live last = first + seasons.size - 1
  live points = List
    .filled_by(seasons.size, at => (first + at, @sizes[at]))
    .filter_map(((when, size)) => size.map(known => (x_of(when), y_of(known))))
  live line = @points.map(((x, y)) => "{x.to_fixed(1)},{y.to_fixed(1)}").join(" ")

  fn x_of(when: Int) -> F64 {
    left + (right - left) * F64(when - first) / F64(max(@last - first, 1))
  }

  // The allowed number steps halfway between two seasons, so each dot lies over its own.
  fn edge_before(when: Int) -> F64 {
    if when == first { return left }
    if when > @last { return right }
    (x_of(when - 1) + x_of(when)) / 2.0
  }

  fn y_of(size: Int) -> F64 { bottom - (bottom - top) * F64(size) / F64(@highest) }

  <figure>
    <figcaption>{caption(@gaps[season - first])}</figcaption>
    <svg viewBox="0 0 400 100" role="img" aria-label="The gap in each season">
      for stretch in stretches_of(temperaments) key stretch.from {
        (from, to, y) = (
          edge_before(first + stretch.from),
          edge_before(first + stretch.until),
          y_of(stretch.temperament.allowed),
        )
        <rect class="willing" x={from} y={y} width={to - from} height={bottom - y}/>
        <line class="allowed" x1={from} x2={to} y1={y} y2={y}/>
      }
      for size in [0, @allowed, @highest] {
        <text class="size" x={left - 9.0} y={y_of(size) + 3.5}>"{size}"</text>
      }
      <text class="first" x={left} y={bottom + 14.0}>
        if first == 0 { "Start" } else { "Season {first}" }
      </text>
      if @last > first {
        <text class="last" x={right} y={bottom + 14.0}>"Season {@last}"</text>
      }
      if game.current.completed_in is some(completed) and first <= completed <= @last {
        <line class="completed" x1={x_of(completed)} x2={x_of(completed)} y1="8" y2={bottom}/>
        <circle class="ring" cx={x_of(completed)} cy="6" r="4"/>
      }
      <line class="shown" x1={x_of(season)} x2={x_of(season)} y1={top - 4.0} y2={bottom}/>
      <polyline points={@line}/>
      if seasons.size <= most_dots {
        for at, (x, y) in @points key at { <circle class="dot" cx={x} cy={y} r="2.5"/> }
      }
      if @sizes[season - first] is some(size) {
        <circle class="here" cx={x_of(season)} cy={y_of(size)} r="5"/>
      }
    </svg>
    <p class="key">
      <span class="key-allowed">"{@allowed} allowed"</span>
      if game.current.completed_in is some(completed) {
        <span class="key-ring">"Ring first completed in season {completed}"</span>
      }
    </p>
  </figure>
}

fn caption(gap: Gap?) -> Text {
  Gap { west, east, pair } = gap else return "No gap yet, with one pond settled"
  "Gap: {pair.differences().with_noun("difference", "differences")}, {west.title} to {east.title}"
}
