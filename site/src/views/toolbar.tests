import test_tabs { css, role, wait }
import ../playing { begin, compose, drift_through_day, last_bubble, say_whatever }

with test_tabs

test "going back to a morning unsends what came after, even while a reply is being typed" {
  tab = begin("Gordon")
  drift_through_day(tab)
  counts = tab.texts(css(".strengths b"))
  compose(tab, "Sorry,|I don't deserve|an opinion|please don't hate me.")
  tab.click("Send")
  tab.click("Go back")
  expect tab.texts(role(:menuitem))
    == ["To Monday morning", "To Tuesday morning", "Choose another sentence"]
  tab.click("To Tuesday morning")
  tab.click("Unsend it all")
  expect last_bubble(tab) == "Like it?"
  wait(5s)
  expect last_bubble(tab) == "Like it?" and tab.count(css(".unanswered")) == 3
  expect tab.texts(css(".strengths b")) == counts
}

test "giving up the week has to be confirmed" {
  tab = begin("Gordon")
  say_whatever(tab)
  tab.click("Go back")
  tab.click("Choose another sentence")
  tab.press("escape")
  expect tab.count(css(".unanswered")) == 2

  tab.click("Go back")
  tab.click("Choose another sentence")
  tab.click("Give it up")
  tab.click("Play for Mom")
  expect tab.count(css(".unanswered")) == 3
}
