// The population chart. Everything is placed by percentages, so that it fits any width while its
// text stays the same size.
import ../census { Census, history }
import ../game { Game, years_in_game }
import ./planning { PlanIcon, kind_of }

// Where in a year's column its two counts stand.
const autumn_offset = 0.2
const spring_offset = 0.8

fn across(year: Int, offset: F64) -> F64 { (F64(year - 1) + offset) * 100.0 / F64(years_in_game) }

fn down(count: Int, top: Int) -> F64 { 100.0 - 100.0 * F64(count) / F64(top) }

fn percent(share: F64) -> Text { "{share.to_fixed(1)}%" }

// The least round number that's no less than `highest`, and whose half is round too. No step is
// more than a quarter above the one before it.
fn axis_top(highest: Int) -> Int {
  var unit = 1
  loop {
    for step in [40, 50, 60, 70, 80, 100, 120, 140, 160, 200, 240, 300, 360] {
      if step * unit >= highest { return step * unit }
    }

    unit *= 10
  }
}

expect [18, 40, 41, 301, 408, 1250].map(axis_top) == [40, 40, 50, 360, 500, 1400]

pub view Chart(current: Game) {
  live rows = history(current)

  <figure class="chart" class.large={current.season == :over}>
    <Lemmings rows={@rows}/>
    <Owls rows={@rows} next_owls={current.next_owls()}/>
    <ol class="years" aria-hidden="true">
      for year in 1..=years_in_game {
        <li>
          "{year}"
          if @rows.get(year - 1) is some(row) and row.plan is some(plan) {
            <span class="chose-{kind_of(plan)}"><PlanIcon plan={plan}/></span>
          }
        </li>
      }
    </ol>
    <figcaption>
      <span class="key-lemmings">"Lemmings"</span>
      <span class="key-owls">"Owls"</span>
      <span class="key-disaster">"Disaster"</span>
      <span><PlanIcon plan={:breed}/>"Bred"</span>
      <span><PlanIcon plan={:dig}/>"Dug"</span>
      <span><PlanIcon plan={:send(1)}/>"Sent"</span>
    </figcaption>
  </figure>
}

view Lemmings(rows: List<Census>) {
  live top = axis_top(rows.map(row => row.most_lemmings()).max() else 0)
  live summary = rows.map(row => "{row.autumn} to {row.spring.map(it => "{it}") else "unknown"}")

  <svg class="lemmings" role="img" aria-label="Lemmings in each winter: {@summary.join(", ")}">
    for level in [0, @top / 2, @top] {
      y = percent(down(level, @top))
      <line class="rule" x1="0" x2="100%" y1={y} y2={y}/>
      <text class="level" x="-6" y={y} dy="4">"{level}"</text>
    }
    <svg viewBox="0 0 100 100" preserveAspectRatio="none">
      <polygon points={outline(rows, @top)}/>
    </svg>
    for i, row in rows key row.year {
      <YearLine row={row} next={rows.get(i + 1)} top={@top}/>
    }
  </svg>
}

// The corners of the shaded area under the line.
fn outline(rows: [Census], top: Int) -> Text {
  var x = across(1, autumn_offset)
  var corners: List<(F64, F64)> = [(x, 100.0)]
  for row in rows {
    x = across(row.year, autumn_offset)
    corners.push((x, down(row.autumn, top)))
    spring = row.spring else break
    x = across(row.year, spring_offset)
    corners.push((x, down(spring, top)))
  }

  corners.push((x, 100.0))
  corners.map(corner => "{corner.0.to_fixed(1)},{corner.1.to_fixed(1)}").join(" ")
}

// A solid line through the winter, and a dotted one through the summer after it.
view YearLine(row: Census, next: Census?, top: Int) {
  (autumn_x, autumn_y) = place(row.year, autumn_offset, row.autumn, top)

  <circle cx={autumn_x} cy={autumn_y} r="2.5"/>

  spring = row.spring else return
  (x, y) = place(row.year, spring_offset, spring, top)

  if next is some(following) {
    (next_x, next_y) = place(following.year, autumn_offset, following.autumn, top)
    <line class="summer" x1={x} y1={y} x2={next_x} y2={next_y}/>
    if following.autumn > max(spring, following.spring else 0) {
      <text class="peak" x={next_x} y={next_y} dy="-9">"{following.autumn}"</text>
    }
  }
  <g class="winter" class.disaster={row.is_disaster} data-year={row.year}>
    <line x1={autumn_x} y1={autumn_y} x2={x} y2={y}/>
    <circle cx={x} cy={y} r="3.5"/>
    <text class="count" x={x} y={y} dy="-9">"{spring}"</text>
  </g>
}

fn place(year: Int, offset: F64, count: Int, top: Int) -> (Text, Text) {
  (percent(across(year, offset)), percent(down(count, top)))
}

view Owls(rows: List<Census>, next_owls: Int) {
  live has_forecast = rows.size < years_in_game
  live counts = rows.map(row => row.owls)
  live top = max(@counts.max() else 1, if @has_forecast { max(next_owls, 10) } else { 10 })

  <svg
    class="owls"
    role="img"
    aria-label="Owls in each winter: {@counts.map(it => "{it}").join(", ")}"
  >
    for row in rows key row.year {
      <g data-year={row.year}><OwlBar year={row.year} count={row.owls} top={@top}/></g>
    }
    if @has_forecast {
      <g class="coming"><OwlBar year={rows.size + 1} count={next_owls} top={@top}/></g>
    }
  </svg>
}

view OwlBar(year: Int, count: Int, top: Int) {
  (left, right) = (across(year, autumn_offset), across(year, spring_offset))
  y = down(count, top)

  <rect
    x={percent(left)}
    y={percent(y)}
    width={percent(right - left)}
    height={percent(100.0 - y)}
    rx="2"
  />
  <text x={percent(across(year, 0.5))} y={percent(y)} dy="-4">"{count}"</text>
}
