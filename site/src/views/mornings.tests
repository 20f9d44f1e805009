import test_tabs { BrowserTab, css, open_tab, wait }
import ../narrow_weekend
import ../playing { drift_to_the_end, give_up, go_back, note_lines, reasons, say_whatever, warmths }
import ../story/scene { Contact, Day }

with test_tabs

fn column(tab: BrowserTab, number: Int) -> List<Text> {
  tab.texts(css(".mornings tbody tr > :nth-child({number})"))
}

test "the ending has the note and the warmths of each morning" {
  tab = narrow_weekend.until_the_ending()
  expect tab.texts(css(".mornings thead th"))[..8]
    == ["Morning", "“Hey you,”", "“I love”", "“you”", "“and I mean it.”", "Gordon", "Mom", "Jules"]
  columns = List.filled_by(8, at => column(tab, at + 1))
  expect List.filled_by(columns[0].size, row => columns.map(cells => cells[row]).join("|")) == [
    "Monday|ready|2 points short|2 points short|2 points short|2|0|1",
    "Tuesday|ready|2 points short|2 points short|2 points short|3|−1|−2",
    "Wednesday|ready|2 points short|2 points short|2 points short|2|0|−5",
    "Thursday|1 point short|2 points short|2 points short|2 points short|1|−1|−6",
    "Friday|2 points short|2 points short|2 points short|2 points short|0|−2|−7",
    "Saturday|3 points short|2 points short|2 points short|2 points short|1|−3|−10",
    "Sunday|3 points short|1 point short|2 points short|ready|−1|−2|−10",
  ]
}

test "going back from the ending asks first, and keeps the mark for having said it" {
  tab = narrow_weekend.until_the_ending()
  save = tab.stored(:local, "diary")
  tab.click("Go back to Saturday morning")
  expect tab.is_visible("Go back to Saturday morning?")
  tab.click("Cancel")
  expect tab.texts(css("h1")) == ["You said it, more or less."]
  expect tab.stored(:local, "diary") == save

  tab.click("Go back to Saturday morning")
  tab.click("Unsend it all")
  expect tab.texts(css(".today")) == ["Saturday"] and tab.count(css(".unanswered")) == 3
  expect note_lines(tab) == [3, 2, 2, 2].map(points => "{points} points short")
  expect warmths(tab)[2] == "−10" and reasons(tab, "Jules").size == 6

  give_up(tab)
  expect tab.count(css(".told")) == 1
    and tab.texts(css(".choice:nth-child(3) .told")) == ["Said it"]
}

fn drifted_ending() -> BrowserTab {
  tab = drift_to_the_end(:mom)
  tab.click("Put the phone down")
  tab
}

test "each row goes back to just the morning that it shows" {
  day = each(Day.all[1..])
  tab = drifted_ending()
  row = tab.texts(css(".mornings tbody tr:nth-child({Int(day)}) > *"))
  tab.click("Go back to {day.title} morning")
  tab.click("Unsend it all")
  expect tab.texts(css(".today")) + note_lines(tab) + warmths(tab) == row[..8]
}

test "the ending's question is withdrawn when another tab changes the week" {
  gives_up = each(false, true)
  tab = drifted_ending()
  other = open_tab("/")
  tab.click("Go back to Monday morning")
  wait(5s)
  expect tab.is_visible("Unsend it all")
  if gives_up { give_up(other) } else { go_back(other, :friday) }
  expect not tab.is_visible("Unsend it all")

  // Nor does it come back with the next week.
  if other.is_visible("Play for Jules") { other.click("Play for Jules") }
  say_whatever(other)
  expect not tab.is_visible("Unsend it all") and tab.count(css(".unanswered")) == 2
}

test "on a phone, going back from the foot of the ending starts at the top of the page" {
  tab = drifted_ending()
  tab.resize(360, 680)
  tab.click("Go back to Sunday morning")
  tab.click("Unsend it all")
  expect tab.bounding_box(css(".note")).y >= 0.0
  tab.press("1")
  expect tab.texts(css(".draft")) == ["Sorry,"]
}

test "in any window, a morning's row fits without a sideways scroll" {
  set_time_limit(2m)
  tab = drift_to_the_end(each(Contact.all))
  tab.click("Put the phone down")

  // The widths are on each side of where the layout changes.
  for width in [320, 768, 769, 940, 941, 1280] {
    tab.resize(width, 680)
    (panel, button) =
      (tab.bounding_box(css(".mornings")), tab.bounding_box("Go back to Sunday morning"))
    expect button.x + button.width <= panel.x + panel.width and panel.x + panel.width <= F64(width)

    // On a card, this is the room for the cell's label.
    expect tab.bounding_boxes(css(".shortfall"))[0].x > panel.x + 90.0
  }
}
