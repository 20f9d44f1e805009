import test_tabs { css, open_tab }

with test_tabs

test "the three sentences are offered, and the chosen one goes on the note" {
  tab = open_tab("/")
  expect tab.texts(css(".line")) == [
    "With respect, I won't do it, and that's final.",
    "Honestly, I'm not okay, and I miss you.",
    "Hey you, I love you, and I mean it.",
  ]
  tab.click("Play for Jules")
  expect tab.texts(css(".note h2")) == ["On Sunday, tell Jules:"]
}
