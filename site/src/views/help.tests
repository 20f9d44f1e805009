import test_tabs { BrowserTab, css }
import ../playing { begin }

with test_tabs

fn open_help() -> BrowserTab {
  tab = begin("Mom")
  tab.click("How to play")
  tab
}

test "the help explains the preview" {
  tab = open_help()
  expect tab.has_text(css(".help"), "a yes or a no shows two results")
  expect tab.has_text(css(".help"), "The note shows where each line would stand")
  expect tab.has_text(css(".help"), "warns you before a message that would leave none")
}

test "the help says how to reuse a message, and which ones can be" {
  tab = open_help()
  expect tab.has_text(css(".help"), "Tap one of your earlier messages to put it in the draft")
  expect tab.has_text(css(".help"), "fits the question, and has no phrase that's been crowded out")
}

test "the help says where to find the reasons for a mood" {
  tab = open_help()
  expect tab.has_text(css(".help"), "Open a contact there to see what every message added.")
}

test "the help warns that the note can't always tell" {
  tab = open_help()
  expect tab.has_text(css(".help"), "A week can be lost before the note can tell")
}

test "the help says what the ending looks back on" {
  tab = open_help()
  expect tab.has_text(css(".help"), "how the note and the three warmths stood on each morning")
}
