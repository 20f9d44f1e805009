import test_tabs { BrowserTab, css }
import ../playing { begin, drift, say, say_whatever }

with test_tabs

// A week for Jules that drifts until Saturday, and is only just saved.
fn narrow_ending() -> BrowserTab {
  tab = drift(:sweetheart, 5 * 4)
  say(tab, "Sorry,|I'd hate to|promise anything|and I miss you.")
  tab.click("Answer Mom")
  say_whatever(tab)
  tab.click("Answer Jules")
  say(tab, "Sorry,|I don't deserve|this|and I mean it.")
  tab.click("Sleep until Sunday")
  say(tab, "Sorry,|I'm probably|okay|and I mean it.")
  say(tab, "Sorry,|I love|you|and I mean it.")
  tab.click("Put the phone down")
  tab
}

fn column(tab: BrowserTab, number: Int) -> List<Text> {
  tab.texts(css(".mornings tbody tr > :nth-child({number})"))
}

test "the ending has the note and the warmths of each morning" {
  tab = narrow_ending()
  expect tab.texts(css(".mornings thead th"))[..8]
    == ["Morning", "“Hey you,”", "“I love”", "“you”", "“and I mean it.”", "Gordon", "Mom", "Jules"]
  columns = List.filled_by(8, at => column(tab, at + 1))
  expect List.filled_by(columns[0].size, row => columns.map(cells => cells[row]).join("|")) == [
    "Monday|ready|2 points short|2 points short|2 points short|2|0|1",
    "Tuesday|ready|2 points short|2 points short|2 points short|3|−1|−2",
    "Wednesday|ready|2 points short|2 points short|2 points short|2|0|−5",
    "Thursday|1 point short|2 points short|2 points short|2 points short|1|−1|−6",
    "Friday|2 points short|2 points short|2 points short|2 points short|0|−2|−7",
    "Saturday|3 points short|2 points short|2 points short|2 points short|1|−3|−10",
    "Sunday|3 points short|1 point short|2 points short|ready|−1|−2|−10",
  ]
}

test "the help says what the ending looks back on" {
  tab = begin("Mom")
  tab.click("How to play")
  expect tab.has_text(css(".help"), "how the note and the three warmths stood on each morning")
}
