import test_tabs { css }
import ../playing { begin, drift_through_day, say }

test "each phrase that's sent is counted, and drawn on its day in its habit's color"
    with test_tabs {
  tab = begin("Gordon")
  expect tab.texts(css(".strengths b")) == ["6", "2", "2", "1", "1"]
  expect tab.count(css(".patch")) == 12 and tab.count(css(".blank")) == 80

  // The first suggestions are all apologies, apart from "check my calendar" to Jules.
  drift_through_day(tab)
  expect tab.texts(css(".strengths b")) == ["17", "3", "2", "1", "1"]
  say(tab, "Ooh, tiger,|I appreciate|the initiative|kind regards.")
  expect tab.texts(css(".strengths b")) == ["17", "6", "3", "1", "1"]
  expect tab.count(css(".day-monday .habit-sorry")) == 11
  expect tab.count(css(".day-tuesday .habit-office")) == 3
  expect tab.attribute(css(".day-tuesday .habit-flirty"), "y") == "0"
}
