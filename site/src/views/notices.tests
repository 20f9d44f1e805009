// How a notice is shown. Which ones show is tested in saving.tests and stale_tabs.tests.
import test_tabs { BrowserTab, css, role }
import ../playing { begin, open_on, tap_whatever }
import ../rules/players { diary_of, play }
import ../saves { Save, cut_short, forged_thursday, moves_in_a_week, notices }

with test_tabs

test "a notice leaves the focus where it is, and the keys still work with nothing focused" {
  tab = begin("Gordon")
  tab.focus("Phrasebook")
  tab.store(:local, "diary", forged_thursday())
  expect notices(tab) == [cut_short("Tuesday")] and tab.is_focused("Phrasebook")
  tab.click(role(:alert))
  expect tab.count(css(":focus")) == 0
  tab.press("1")
  expect tab.texts(css(".draft")) == ["Sorry,"]
}

// Every notice is in the window, and above all of the page's controls.
fn expect_in_the_clear(tab: BrowserTab, count: Int) {
  boxes = tab.bounding_boxes(role(:alert))
  controls = tab.bounding_boxes(css("button, summary"))
  expect boxes.size == count and not tab.overflows_horizontally(css("html"))
  for box in boxes {
    expect box.y >= 0.0 and controls.all(control => control.y >= box.y + box.height)
  }
}

test "in any window, a notice can be seen and covers no control" {
  set_time_limit(2m)
  (width, height) = each((360, 680), (844, 390), (800, 700), (1280, 800))
  tab = open_on("oops")
  tab.resize(width, height)
  expect_in_the_clear(tab, 1)

  // In the smaller windows, these clicks have to scroll down the page.
  tab.store(:local, "diary", forged_thursday(), is_heard: false)
  tab.click("Play for Jules")
  expect_in_the_clear(tab, 2)
  tap_whatever(tab)
  tab.store(
    :local,
    "diary",
    Save.broken(moves_in_a_week).text(diary_of(play(:mom, :lazy, 0))),
    is_heard: false,
  )
  tab.click("Send")
  expect_in_the_clear(tab, 2)
  tab.click("Put the phone down")
  tab.scroll_by(css("h1"), 0, -2000)
  expect_in_the_clear(tab, 2)
}
