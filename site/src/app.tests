import test_tabs { css, open_tab }

test "the first town shows its meters, its turns and one known generator" with test_tabs {
  tab = open_tab("/")
  expect tab.texts(css(".map .gap")) == ["1", "3", "5", "3", "4", "5", "4"]
  expect tab.texts(css(".wire[data-name='A2–B2']")) == ["5"]
  expect tab.attribute(css(".wire[data-name='A2–B2']"), "transform") == "translate(50 100)"
  expect tab.texts(css(".map .turns")) == ["+1", "0"]
  expect tab.texts(css(".dial")) == ["12", "", "", "", "", ""]
  expect tab.attribute(css(".dial[data-name=C2]"), "transform") == "translate(200 100)"
}
