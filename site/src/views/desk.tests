import test_tabs { css, open_tab, wait }
import ../playing { compose, resume_at_last_question, say_whatever }
import ../rules/players { play }

test "every screen fits its window, even when the scores are at their highest" with test_tabs {
  set_time_limit(2m)
  (width, height) = each((360, 680), (800, 700), (1140, 660))
  tab = resume_at_last_question(play(:boss, :lazy, 0))
  tab.resize(width, height)
  expect not tab.overflows_horizontally(css("html"))
  expect not tab.overflows_horizontally(css(".note ol"))
  bar = tab.bounding_box(css(".composer .bar"))
  expect bar.y + bar.height <= F64(height)

  say_whatever(tab)
  tab.click("Put the phone down")
  expect not tab.overflows_horizontally(css("html"))
  wait(1s)
  tab.click("Live another week")
  expect not tab.overflows_horizontally(css("html"))
}

test "on a phone, a week starts at the top of the page" with test_tabs {
  tab = open_tab("/")
  tab.resize(360, 680)
  tab.click("Play for Jules")
  expect tab.bounding_box(css(".note")).y >= 0.0
}

test "on a phone, a reply doesn't scroll the page away from what's being read" with test_tabs {
  tab = open_tab("/")
  tab.resize(360, 680)
  tab.click("Play for Gordon")
  compose(tab, "Ooh, tiger,|I'll|do it|kind regards.")
  tab.click("Send")
  tab.scroll_by(css(".note"), 0, 2000)
  moods = tab.bounding_box(css(".people"))
  expect moods.y < 680.0
  wait(5s)
  expect tab.bounding_box(css(".people")) == moods
}

test "on a phone that's held sideways, a short scroll reaches the suggestions" with test_tabs {
  tab = open_tab("/")
  tab.resize(844, 390)
  tab.click("Play for Mom")
  tab.scroll_by(css("h1"), 0, 200)
  bar = tab.bounding_box(css(".composer .bar"))
  expect bar.y + bar.height <= 390.0
}

test "in any window, scrolling down to the suggestions brings them into view" with test_tabs {
  set_time_limit(2m)
  tab = open_tab("/")
  tab.click("Play for Mom")

  var out_of_reach = List<(Int, Int)>()

  // The widths are on each side of where the layout changes.
  for width in [360, 760, 761, 1120, 1121] {
    for height in [320, 440, 560, 680] {
      tab.resize(width, height)
      tab.scroll_by(css("h1"), 0, -2000)
      was = tab.bounding_box(css(".composer .bar"))

      // The wheel can stop a pixel short.
      tab.scroll_by(css("h1"), 0, max(0.0, was.y + was.height - F64(height) + 2.0))
      bar = tab.bounding_box(css(".composer .bar"))
      if bar.y < 0.0 or bar.y + bar.height > F64(height) { out_of_reach.push((width, height)) }
    }
  }

  expect out_of_reach == []
}
