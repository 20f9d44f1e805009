import test_tabs { css, open_tab, role, wait }
import ../playing {
  ask_to_give_up, ask_to_go_back, begin, compose, drift_through_day, give_up, last_bubble,
  say_whatever,
}

with test_tabs

test "going back to a morning unsends what came after, even while a reply is being typed" {
  tab = begin("Gordon")
  drift_through_day(tab)
  counts = tab.texts(css(".strengths b"))
  compose(tab, "Sorry,|I don't deserve|an opinion|please don't hate me.")
  tab.click("Send")
  tab.click("Go back")
  expect tab.texts(role(:menuitem))
    == ["To Monday morning", "To Tuesday morning", "Choose another sentence"]
  tab.click("To Tuesday morning")
  tab.click("Unsend it all")
  expect last_bubble(tab) == "Like it?"
  wait(5s)
  expect last_bubble(tab) == "Like it?" and tab.count(css(".unanswered")) == 3
  expect tab.texts(css(".strengths b")) == counts
}

test "giving up the week has to be confirmed" {
  tab = begin("Gordon")
  say_whatever(tab)
  ask_to_give_up(tab)
  tab.press("escape")
  expect tab.count(css(".unanswered")) == 2

  give_up(tab)
  tab.click("Play for Mom")
  expect tab.count(css(".unanswered")) == 3
}

test "a question about one week can't unsend the next, which was begun in another tab" {
  (gives_up, accept) = each((false, "Unsend it all"), (true, "Give it up"))
  tab = begin("Gordon")
  say_whatever(tab)
  other = open_tab("/")
  if gives_up { ask_to_give_up(tab) } else { ask_to_go_back(tab, :monday) }
  expect tab.is_visible(accept)

  give_up(other)
  other.click("Play for Mom")
  drift_through_day(other)
  expect not tab.is_visible(accept)
  expect tab.texts(css(".today")) == ["Tuesday"]

  // It can still be asked afresh.
  if gives_up { ask_to_give_up(tab) } else { ask_to_go_back(tab, :monday) }
  tab.click(accept)
  expect other.texts(css(".today")) != ["Tuesday"]
}

test "a question about going back is withdrawn when another tab plays on" {
  tab = begin("Gordon")
  other = open_tab("/")
  ask_to_go_back(tab, :monday)
  wait(5s)
  expect tab.is_visible("Unsend it all")
  say_whatever(other)
  expect not tab.is_visible("Unsend it all") and tab.count(css(".unanswered")) == 2
}

test "a reply that arrives while the menu is open leaves the focus in the menu" {
  tab = begin("Gordon")
  compose(tab, "Ooh, tiger,|I'll|do it|kind regards.")
  tab.click("Send")
  tab.press_in("Go back", "enter")
  wait(5s)
  tab.press("enter")
  expect tab.is_visible("Unsend it all")
}
