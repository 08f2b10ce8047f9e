// A chart of the two versions as threads, which run through the topics that each of you was on.
import ../meanings { Topic }
import ../transcripts { Line, Transcripts }

const width = 1120
const first_x = 190
const column_width = 81
const row_height = 40
const top = 34

// The threads run just above and below a topic's line, so both show while they agree.
const yours_offset = -6
const hers_offset = 6

fn x_of(panel: Int) -> Int { first_x + panel * column_width }

fn y_of(topic: Topic, rows: [Topic]) -> Int {
  row = rows.find(topic) else panic("every topic that came up has a row")
  top + row * row_height + row_height / 2
}

// The topics that came up, in the order that they did. Hers comes first in a tie, which keeps the
// one that she stayed on next to the one that you had both left.
fn rows_of(both: Transcripts) -> List<Topic> {
  var rows = List<Topic>()
  for panel, line in both.yours {
    for topic in [both.hers[panel].meaning.topic, line.meaning.topic] {
      if not rows.has(topic) { rows.push(topic) }
    }
  }

  rows
}

pub view Threads(both: Transcripts) {
  rows = rows_of(both)
  bottom = top + rows.size * row_height

  <svg
    viewBox="0 0 {width} {bottom}"
    role="img"
    aria-label="The topic that each of you was on, panel by panel"
  >
    for panel in 0..both.yours.size {
      if not both.agree_at(panel) {
        <rect
          class="apart"
          x={x_of(panel) - column_width / 2}
          width={column_width}
          height={bottom}
        />
      }
      <text class="panel" x={x_of(panel)} y="24">"{panel + 1}"</text>
    }
    for topic in rows {
      <text class="topic" y={y_of(topic, rows)}>{topic.label}</text>
      <path class="rule" d="M{first_x - column_width / 2} {y_of(topic, rows)}H{width}"/>
    }
    <g class="your-thread"><Thread lines={both.yours} rows={rows} offset={yours_offset}/></g>
    <g class="her-thread"><Thread lines={both.hers} rows={rows} offset={hers_offset}/></g>
  </svg>
}

view Thread(lines: [Line], rows: [Topic], offset: Int) {
  heights = lines.map(line => y_of(line.meaning.topic, rows) + offset)

  <path class="thread" d={curve_through(heights)} pathLength="1"/>
  for panel, y in heights key panel { <circle cx={x_of(panel)} cy={y} r="6"/> }
}

fn curve_through(heights: [Int]) -> Text {
  var path = ""
  for panel, y in heights {
    x = x_of(panel)
    middle = x - column_width / 2
    path.add(
      if panel == 0 { "M{x} {y}" } else { "C{middle} {heights[panel - 1]} {middle} {y} {x} {y}" }
    )
  }

  path
}
