import test_tabs { BrowserTab, css, open_tab }
import ../helpers { finish, obvious_monday }

with test_tabs

fn number(tab: BrowserTab, selector: Str, attribute: Str) -> Int {
  tab.attribute(css(selector), attribute)?.to_int() else panic("{selector} has no {attribute}")
}

// Reads a thread as a person would, by the label that each of its dots is level with.
fn topics_along(tab: BrowserTab, chart: Str, thread: Str) -> List<Text> {
  labels = tab.texts(css("{chart} text.topic"))
  var topics = List<Text>()
  for dot in 1..=12 {
    y = number(tab, "{chart} {thread} circle:nth-of-type({dot})", "cy")
    for row, label in labels {
      if (number(tab, "{chart} text:nth-of-type({13 + row})", "y") - y).abs() < 10 {
        topics.push(label)
      }
    }
  }

  topics
}

test "the chart shows her staying on the valve while you move on" {
  (width, chart, half_column) = each((1280, ".wide-chart", 40), (390, ".narrow-chart", 11))
  tab = open_tab("/")
  tab.resize(width, 800)
  finish(tab, obvious_monday)
  (valve, home, gerald) = ("The valve", "Going home", "Gerald")
  expect tab.texts(css("text.topic")) == [valve, home, gerald]
  expect topics_along(tab, chart, ".your-thread")
    == [valve, valve, valve, valve, valve, home, home, home, home, gerald, home, home]
  expect topics_along(tab, chart, ".her-thread")
    == [valve, valve, valve, valve, valve, valve, valve, valve, valve, gerald, home, home]

  expect tab.count(css("{chart} rect.apart")) == 4
  sixth = number(tab, "{chart} .your-thread circle:nth-of-type(6)", "cx")
  expect number(tab, "{chart} rect:first-of-type.apart", "x") == sixth - half_column
}

test "on a phone, the chart's words are large enough to read, and clear of everything else" {
  set_time_limit(120s)
  tab = open_tab("/")
  tab.resize(390, 800)
  finish(tab, obvious_monday)
  words = tab.bounding_boxes(css(".chart text"))
  dots = tab.bounding_boxes(css(".chart circle"))
  expect words.size == 15 and dots.size == 24
  for i, word in words {
    expect word.height >= 14.0 and word.x >= 0.0 and word.x + word.width <= 390.0
    expect not (words[..i] + dots).any(other => other.overlaps(word))
  }
}
