import test_tabs { css, open_tab }

test "at first every recipe is on the chart, colored by what he'd say" with test_tabs {
  tab = open_tab("/")
  expect tab.texts(css(".chart h2")) == ["256 recipes could be hers"]
  expect tab.texts(css(".axes .name")) == ["flour", "butter", "sugar", "apples"]
  expect ["blue", "tie", "red", "gone"].map(it => tab.count(css(".chart .spot.{it}")))
    == [96, 64, 96, 0]
}
