// A graph of the waist that an open sleeve settles to at each gap, with a dot for the real sleeve
// and a trail behind it.
import ./catenoid
import ./hoops { Hoops, most_gap, most_radius }
import ./lab
import ./trail { Trail }

const left = 28.0
const right = 296.0
const top = 6.0
const bottom = 96.0

pub view WaistChart() {
  live sizes = Hoops { left: lab.bench.wanted.left, right: lab.bench.wanted.right }
  live curve =
    catenoid.resting_waists(@sizes).map(((gap, waist)) => "{x_of(gap)},{y_of(waist)}").join(" ")
  live limit = x_of(catenoid.widest_gap(@sizes))

  <section>
    <h2>"Waist, by gap"</h2>
    <svg
      class="waist-chart"
      viewBox="0 0 296 110"
      role="img"
      aria-label="An open sleeve's waist narrows ever faster as the gap grows, until the curve ends"
    >
      <path class="axes" d="M {left} {top} V {bottom} H {right}"/>
      <text x={left - 6.0} y={top + 6.0} text-anchor="end">"120"</text>
      <text x={left - 6.0} y={bottom + 13.0} text-anchor="end">"0"</text>
      <text x={x_of(80.0)} y={bottom + 13.0} text-anchor="middle">"80"</text>
      <text x={right} y={bottom + 13.0} text-anchor="end">"160 mm"</text>
      <rect class="beyond" x={@limit} y={top} width={right - @limit} height={bottom - top}/>
      <text x={(@limit + right) / 2.0} y="22" text-anchor="middle">"needs trapped air"</text>
      <polyline class="curve" points={@curve}/>
      <path class="trail" d={path_of(lab.player.shown().trail)}/>
      if lab.bench.film is :joined(sleeve) {
        <circle cx={x_of(lab.bench.hoops.gap)} cy={y_of(sleeve.narrowest_radius())} r="4"/>
      }
    </svg>
  </section>
}

fn path_of(trail: Trail) -> Text {
  var path = ""
  for i, point in trail.points {
    path.add(if i == 0 or point.is_start { "M" } else { "L" })
    path.add("{x_of(point.gap)},{y_of(point.radius)}")
  }

  path
}

fn x_of(gap: F64) -> F64 { (left + (right - left) * gap / most_gap).round_to(1) }
fn y_of(radius: F64) -> F64 { (bottom - (bottom - top) * radius / most_radius).round_to(1) }
