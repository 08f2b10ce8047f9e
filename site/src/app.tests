import test_tabs { css, open_tab }

with test_tabs

test "a dozen gestures are drawn" { expect open_tab("/").count(css("figure svg")) == 12 }
