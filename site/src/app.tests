import test_tabs { css, open_tab }

with test_tabs

test "the week starts with a memo, and outlasts a reload" {
  tab = open_tab("/")
  tab.type("Edition", "42")
  tab.click("Report for duty")
  tab.reload()
  expect tab.is_visible("Please stop sounding the alarm")
}

test "an edition that doesn't exist is refused, with a reason" {
  tab = open_tab("/")
  tab.type("Edition", each("", "0", "10000", "soon"))
  expect tab.is_disabled("Report for duty")
  expect tab.texts(css(".pitch > small")) == ["Choose an edition from 1 to 9999."]
}
