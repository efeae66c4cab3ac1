import test_tabs { css, open_tab, wait }

with test_tabs

test "keys choose tools, pause, and open the guide" {
  tab = open_tab("/")
  expect tab.attribute("Food", "aria-pressed") == "true" and tab.is_visible("Pause")
  tab.press("2")
  tab.press("p")
  expect tab.attribute("Stone", "aria-pressed") == "true" and tab.is_visible("Play")

  tab.press("?")
  expect tab.is_visible("How to count an army")
  expect tab.screen().contains("It has to be narrow, about an ant and a half long.")
  tab.click("Close")
  expect not tab.is_visible("How to count an army")
}

test "the Food hint and the guide explain growth, and the guide has space between its parts" {
  tab = open_tab("/")
  expect tab.is_visible("Tap to drop nectar. Honey grows a colony and its crowds.")
  tab.click("Guide")
  expect tab.screen().contains("With 300 honey, a colony wakes a sleeper or lays an egg")
  wait(1s)
  parts = tab.bounding_boxes(css(".guide > p, .signs"))
  expect parts.size == 5
  for k in 1..5 {
    expect parts[k].y - (parts[k - 1].y + parts[k - 1].height) >= 10.0
  }
}

test "the guide says that food is a lure, and who ignores it" {
  tab = open_tab("/")
  tab.click("Guide")
  expect tab.screen()
    .contains("foragers with empty jaws who are within 15 units' walk, about seven")
  expect tab.screen().contains("Called ants ignore it, and any ant leaves one that's too deep")
  expect tab.screen().contains("in a rival's sand, even if she's cut off there.")
}
