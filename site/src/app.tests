import test_tabs { css, open_tab }
import ./helpers { at, held_at, open_sample }

with test_tabs

test "the first visit shows a damaged block" {
  tab = open_tab("/")
  expect tab.count(css(".position")) == 192
  expect 27 <= tab.count(css(".position .tone-broken")) <= 30
}

test "the map shows each panel's rating and each string's output" {
  tab = open_sample()
  expect tab.texts(css(".tag"))[..4] == ["1A 0 W", "1B 0 W", "1C 2,400 W", "2A 2,400 W"]
  expect tab.texts(at(1, 1)) == ["320"] and tab.texts(at(1, 10)) == ["280"]
  expect held_at(tab, 1, 3) == "P003, broken" and held_at(tab, 8, 24) == "P192, 300 W"
}

test "the page survives a random session" {
  set_time_limit(120s)
  open_tab("/").run_random_steps(60)
}
