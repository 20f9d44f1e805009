import test_tabs { css }
import ../playing { begin, compose, drift, drift_to_the_end, reasons, say, warmths }

test "each person's mood follows their own chat" with test_tabs {
  tab = begin("Gordon")
  expect tab.texts(css(".mood")) == ["Steady", "Steady", "Steady"]

  // Gordon starts at 2, and gives 1 for the yes and -2 for each of the two flirtations.
  say(tab, "Ooh, tiger,|I'll|do it|gorgeous.")
  expect tab.texts(css(".mood")) == ["Wary", "Steady", "Steady"]
  for place in [".people li", "[role=tab]"] {
    expect tab.attribute(css("{place}:nth-child(1) .mouth"), "d") == "M27 41q5 -1 10 0"
    expect tab.attribute(css("{place}:nth-child(2) .mouth"), "d") == "M27 41q5 3 10 0"
  }
}

test "what each person likes and minds is listed" with test_tabs {
  tab = begin("Gordon")
  expect tab.texts(css(".people li:nth-child(1) .tastes:nth-of-type(1) .habit-tag"))
    == ["Professional"]
  expect tab.texts(css(".people li:nth-child(2) .tastes:nth-of-type(2) .habit-tag"))
    == ["Professional", "Flirty"]
}

test "each warmth is beside its mood, and the panel says where the moods begin" with test_tabs {
  tab = begin("Mom")
  expect tab.texts(css(".feeling")) == ["Steady 2", "Steady 0", "Steady 1"]
  expect tab.texts(css(".scale"))
    == ["Cold is a warmth of −5 or less. Wary begins at −4, Steady at 0 and Warm at 5."]
}

test "a contact opens to what each message added, oldest first" with test_tabs {
  tab = drift(:mom, :thursday)
  expect tab.texts(css(".feeling"))[2] == "Cold −6"
  expect tab.count(css(".people tr")) == 0
  expect reasons(tab, "Jules") == [
    "Last week yes +1 +1 −1 1",
    "Monday dodge −1 −1 −1 −2",
    "Tuesday dodge −1 −1 −1 −5",
    "Wednesday yes +1 −1 −1 −6",
  ]
}

test "the keyboard opens a contact, whose rows gain a message only once it's sent" with test_tabs {
  tab = begin("Mom")
  compose(tab, "With respect,|I should|sleep instead|and I miss you.")
  tab.press_in(css(".people li:first-child summary"), each("enter", "space"))
  expect tab.texts(css(".people tr"))
    == ["Day Meaning Answer Opener Ending Warmth", "Last week yes +1 0 +1 2"]
  tab.click("Send")
  expect tab.texts(css(".people tbody tr")) == ["Last week yes +1 0 +1 2", "Monday no 0 +1 −1 2"]
  expect warmths(tab) == ["2", "0", "1"]
}

test "a whole week's rows have both of Sunday's messages, and fit a narrow panel" with test_tabs {
  tab = drift_to_the_end(:sweetheart)
  tab.resize(each(320, 761, 1121), 680)
  tab.click(css(".people summary", showing: "Jules"))
  expect tab.texts(css(".people td:first-child"))[6..] == ["Saturday", "Sunday", "Sunday"]
  expect tab.texts(css(".people td:nth-child(2)"))[4] == "owning up"
  expect tab.texts(css(".people td:last-child")).last() == warmths(tab)[2]
  expect tab.bounding_box(css(".reasons table")).width <= tab.bounding_box(css(".reasons")).width
  expect not tab.overflows_horizontally(css("html"))
}

test "an open contact's rows stay inside the panel's borders" with test_tabs {
  tab = drift_to_the_end(:sweetheart)
  tab.click(css(".people summary", showing: "Jules"))
  for width in [320, 390, 761, 1121, 1280] {
    tab.resize(width, 800)
    panel = tab.bounding_box(css(".people"))

    // The rows paint as far as the box that the table scrolls in, which is wider than they are.
    rows = tab.bounding_box(css(".reasons > *"))
    expect rows.x >= panel.x + 1.0 and rows.x + rows.width <= panel.x + panel.width - 1.0
  }
}
