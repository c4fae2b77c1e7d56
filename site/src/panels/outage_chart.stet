// Customers without power over the night. The area under each line is that operator's tally.
import ../words

const left = 44.0
const right = 350.0
const top = 26.0
const bottom = 166.0

// The minutes and the customers that the chart has room for.
data Scale { minutes: Int, customers: Int }

fn Scale.x(self, minute: Int) -> F64 { left + (right - left) * F64(minute) / F64(@minutes) }

fn Scale.y(self, customers: Int) -> F64 {
  bottom - (bottom - top) * F64(customers) / F64(@customers)
}

fn scale_for(series: [List<Int>]) -> Scale {
  longest = series.map(outages => outages.size).max() else 0
  highest = series.flatten().max() else 0
  Scale { minutes: max(longest, 1).round_up(20), customers: max(highest, 1).round_up(1000) }
}

// A line that steps up or down at each minute when the count changes, and ends back on the axis.
fn steps(outages: [Int], scale: Scale) -> Text {
  var path = "M{left} {bottom}", level = 0
  for minute, count in outages + [0] {
    if count != level {
      path.add(" H{scale.x(minute).to_fixed(1)} V{scale.y(count).to_fixed(1)}")
    }

    level = count
  }

  path
}

pub view OutageChart(yours: List<Int>, veteran: List<Int>, repairs_only: List<Int>) {
  live scale = scale_for([yours, veteran, repairs_only])

  <svg
    class="chart"
    viewBox="0 0 370 186"
    role="img"
    aria-label="Customers without power over the night"
  >
    <text class="title" y="12">"Customers without power"</text>
    for half in 0..=2 {
      count = @scale.customers * half / 2
      <line x1={left} x2={right} y1={@scale.y(count)} y2={@scale.y(count)}/>
      <text class="count" x={left - 6.0} y={@scale.y(count) + 4.0}>{count.with_commas()}</text>
    }
    for quarter in 0..=4 {
      minute = @scale.minutes * quarter / 4
      <text class="time" x={@scale.x(minute)} y={bottom + 16.0}>{words.clock(minute)}</text>
    }
    <path class="repairs-only" d={steps(repairs_only, @scale)}/>
    <path class="yours" d={steps(yours, @scale)}/>
    <path class="veteran" d={steps(veteran, @scale)}/>
  </svg>
}

expect steps([0, 1000, 1000, 500], Scale { minutes: 6, customers: 1000 })
  == "M44 166 H95.0 V26.0 H197.0 V96.0 H248.0 V166.0"
