import test_tabs { css }
import ../playing { begin, say }

test "each person's mood follows their own chat" with test_tabs {
  tab = begin("Gordon")
  expect tab.texts(css(".mood")) == ["Steady", "Steady", "Steady"]

  // Gordon starts at 2, and gives 1 for the yes and -2 for each of the two flirtations.
  say(tab, "Ooh, tiger,|I'll|do it|gorgeous.")
  expect tab.texts(css(".mood")) == ["Wary", "Steady", "Steady"]
  for place in [".people li", "[role=tab]"] {
    expect tab.attribute(css("{place}:nth-child(1) .mouth"), "d") == "M27 41q5 -1 10 0"
    expect tab.attribute(css("{place}:nth-child(2) .mouth"), "d") == "M27 41q5 3 10 0"
  }
}

test "what each person likes and minds is listed" with test_tabs {
  tab = begin("Gordon")
  expect tab.texts(css(".people li:nth-child(1) .tastes:nth-of-type(1) .habit-tag"))
    == ["Professional"]
  expect tab.texts(css(".people li:nth-child(2) .tastes:nth-of-type(2) .habit-tag"))
    == ["Professional", "Flirty"]
}
