// A chart of the two versions as threads, which run through the topics that each of you was on.
import ../meanings { Topic }
import ../transcripts { Line, Transcripts }

// The columns share the width to the right of the labels.
data Layout { width: Int, label_width: Int, row_height: Int, dot_radius: Int }

// The chart is scaled to fit, so a phone gets one that's drawn at about its own width.
const wide = Layout { width: 1122, label_width: 150, row_height: 40, dot_radius: 6 }
const narrow = Layout { width: 346, label_width: 82, row_height: 32, dot_radius: 4 }
const top = 34

fn Layout.column_width(self, panels: Int) -> Int { (@width - @label_width) / panels }

fn Layout.x_of(self, panel: Int, panels: Int) -> Int {
  @label_width + panel * @column_width(panels) + @column_width(panels) / 2
}

fn Layout.y_of(self, topic: Topic, rows: [Topic]) -> Int {
  row = rows.find(topic) else panic("every topic that came up has a row")
  top + row * @row_height + @row_height / 2
}

// The topics that came up, in the order that they did. Hers comes first in a tie, which keeps the
// one that she stayed on next to the one that you had both left.
fn rows_of(both: Transcripts) -> List<Topic> {
  var rows = List<Topic>()
  for panel, line in both.yours {
    for topic in [both.hers[panel].meaning.topic, line.meaning.topic] {
      if not rows.has(topic) { rows.push(topic) }
    }
  }

  rows
}

// The style sheet shows whichever suits the screen.
pub view Threads(both: Transcripts) {
  <div class="wide-chart"><Chart both={both} layout={wide}/></div>
  <div class="narrow-chart"><Chart both={both} layout={narrow}/></div>
}

view Chart(both: Transcripts, layout: Layout) {
  panels = both.yours.size
  rows = rows_of(both)
  bottom = top + rows.size * layout.row_height

  <svg
    viewBox="0 0 {layout.width} {bottom}"
    role="img"
    aria-label="The topic that each of you was on, panel by panel"
  >
    for panel in 0..panels {
      column_width = layout.column_width(panels)
      x = layout.x_of(panel, panels)
      if not both.agree_at(panel) {
        <rect class="apart" x={x - column_width / 2} width={column_width} height={bottom}/>
      }
      <text class="panel" x={x} y="24">"{panel + 1}"</text>
    }
    for topic in rows {
      y = layout.y_of(topic, rows)
      <text class="topic" y={y}>{topic.label}</text>
      <path class="rule" d="M{layout.label_width} {y}H{layout.width}"/>
    }

    // The threads run just above and below a topic's line, so both show while they agree.
    <g class="your-thread">
      <Thread lines={both.yours} rows={rows} layout={layout} offset={-layout.dot_radius}/>
    </g>
    <g class="her-thread">
      <Thread lines={both.hers} rows={rows} layout={layout} offset={layout.dot_radius}/>
    </g>
  </svg>
}

view Thread(lines: [Line], rows: [Topic], layout: Layout, offset: Int) {
  heights = lines.map(line => layout.y_of(line.meaning.topic, rows) + offset)

  <path class="thread" d={curve_through(heights, layout)} pathLength="1"/>
  for panel, y in heights key panel {
    <circle cx={layout.x_of(panel, heights.size)} cy={y} r={layout.dot_radius}/>
  }
}

fn curve_through(heights: [Int], layout: Layout) -> Text {
  var path = ""
  for panel, y in heights {
    x = layout.x_of(panel, heights.size)
    middle = x - layout.column_width(heights.size) / 2
    path.add(
      if panel == 0 { "M{x} {y}" } else { "C{middle} {heights[panel - 1]} {middle} {y} {x} {y}" }
    )
  }

  path
}
