import test_tabs { css, open_tab }

with test_tabs

test "the page opens on the orchard" {
  tab = open_tab("/")
  expect tab.texts(css("h1")) == ["And Rose"] and tab.is_visible(css("canvas"))
}
