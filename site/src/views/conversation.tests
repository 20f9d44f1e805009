import test_tabs { css }
import ../playing { drift }

with test_tabs

test "a message or a photo gives its sender first, and a day's heading has none" {
  tab = drift(:mom, :tuesday)
  spoken = tab.screen().words().list().join(" ")
  expect spoken.contains("Gordon: Knew I could count on you.")
  expect spoken.contains("Gordon: (A mug that says WE STICK AROUND, crookedly)")
  expect spoken.contains("You: Sorry, I should have offered, sorry again.")
  expect tab.texts(css(".lines h3")).map(day => day.lower_ascii())
    == ["last week", "monday", "tuesday"]
}
