import test_tabs { css }
import ../playing { begin, say }

test "the phrasebook lists exact counts, with the highest score first" with test_tabs {
  tab = begin("Gordon")
  say(tab, "Sorry,|I'll|drop everything|kind regards.")
  tab.click("Phrasebook")

  // There have now been eight apologies.
  expect tab.texts(css("tbody tr:nth-child(1) td")) == ["Sorry,", "Apologetic", "3", "14"]
  expect tab.texts(css("tbody tr:nth-child(2) td")) == ["drop everything", "Apologetic", "2", "12"]
  tab.click("Close")
  expect tab.count(css("tbody")) == 0
}
