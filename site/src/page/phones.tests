// The bars and dialogs on a small touch screen, where buttons are larger than they are for a mouse.
import test_tabs { BrowserTab, css, open_tab, wait }
import ../testing/layout { check_shown, check_top_bar }
import ../testing/tabs { open_on_phone, tap }
import ../world { World }
import ./stage { first_seed }

with test_tabs

fn check_toolbar(tab: BrowserTab) {
  buttons = check_shown(tab, ".toolbar button")
  expect buttons.size >= 8 and buttons.all(box => box.width >= 44.0 and box.height >= 44.0)
}

test "on a narrow phone, both bars show whole, and the guide opens and closes" {
  set_time_limit(4m)
  (width, height) = each((320, 568), (360, 700), (375, 553), (390, 664))
  tab = open_on_phone(width, height)
  check_top_bar(tab)
  check_toolbar(tab)
  expect tab.texts(css(".standings strong"))
    == ["Coral 27%", "Indigo 26%", "Saffron 26%", "Teal 21%"]

  tab.tap("Guide")
  wait(1s)
  expect tab.is_visible("How to count an army")
    and check_shown(tab, ".guide header button").size == 1
  tab.tap("Close")
  wait(1s)
  expect not tab.is_visible("How to count an army")
}

// The styles change at multiples of eight pixels, so this looks at each side of every one. The
// stone is on Coral's nest, and its notice stays up throughout.
test "at every width from 320 up, each button and figure is whole, and no notice covers a button" {
  set_time_limit(10m)
  tab = open_on_phone(900, 604)
  tab.tap("Stone")
  tap(tab, World(first_seed).territory.nest(:coral))
  wait(200ms)
  for eighth in 40..=160 {
    for width in [eighth * 8, eighth * 8 + 1] {
      tab.resize(width, if width < 568 { 553 } else { 320 })
      check_top_bar(tab)
      check_toolbar(tab)
      expect check_shown(tab, ".toolbar button, .toasts > *").size > 8
    }
  }
}

test "on the smallest phone, either way up, the question about a new desert can be answered" {
  set_time_limit(4m)
  tab = open_on_phone(900, 604)
  tab.tap("Lift")
  tap(tab, World(first_seed).stones.all[0].at)
  (width, height) = each((320, 553), (568, 320))
  tab.resize(width, height)
  tab.tap("New desert")
  wait(1s)
  expect check_shown(tab, "dialog button").size == 2
}

test "the controls fit a phone" {
  tab = open_tab("/")
  tab.resize(360, 700)
  last = tab.bounding_box("Guide")
  expect last.x + last.width <= 360.0 and not last.overlaps(tab.bounding_box("Follow"))
}
