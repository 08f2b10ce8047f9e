import test_tabs { BrowserTab, css, open_tab }
import ../helpers { finish, obvious_monday }

with test_tabs

fn number(tab: BrowserTab, selector: Str, attribute: Str) -> Int {
  tab.attribute(css(selector), attribute)?.to_int() else panic("{selector} has no {attribute}")
}

// Reads a thread as a person would, by the label that each of its dots is level with.
fn topics_along(tab: BrowserTab, thread: Str) -> List<Text> {
  labels = tab.texts(css("text.topic"))
  var topics = List<Text>()
  for dot in 1..=12 {
    y = number(tab, "{thread} circle:nth-of-type({dot})", "cy")
    for row, label in labels {
      if (number(tab, "text:nth-of-type({13 + row})", "y") - y).abs() < 10 { topics.push(label) }
    }
  }

  topics
}

test "the chart shows her staying on the valve while you move on" {
  tab = open_tab("/")
  finish(tab, obvious_monday)
  (valve, home, gerald) = ("The valve", "Going home", "Gerald")
  expect topics_along(tab, ".your-thread")
    == [valve, valve, valve, valve, valve, home, home, home, home, gerald, home, home]
  expect topics_along(tab, ".her-thread")
    == [valve, valve, valve, valve, valve, valve, valve, valve, valve, gerald, home, home]

  expect tab.count(css("rect.apart")) == 4
  sixth = number(tab, ".your-thread circle:nth-of-type(6)", "cx")
  expect number(tab, "rect:first-of-type.apart", "x") == sixth - 40
}
