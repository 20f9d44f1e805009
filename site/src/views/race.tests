import test_tabs { css }
import ../playing { bar, begin, compose, open_chat }

with test_tabs

test "the ranking shows every continuation's score, and its top three are the bar" {
  tab = begin("Gordon")

  // Last week had six apologies, two of them "Sorry,", and two phrases each of work and flirting.
  expect tab.texts(css(".race .words")) == ["Sorry,", "With respect,", "Ooh, tiger,", "Between us,"]
  expect tab.texts(css(".race .score")) == ["10", "2", "2", "1"]
  expect tab.attribute(css(".on-bar li:first-child .own"), "width") == "6"
  expect tab.attribute(css(".on-bar li:first-child .total"), "width") == "10"
  expect tab.attribute(css(".crowded-out li > svg"), "viewBox") == "0 0 10 1"

  compose(tab, "Sorry,")
  expect tab.texts(css(".on-bar .words")) == bar(tab)
  expect tab.texts(css(".race .score")) == ["6", "6", "4", "1"]
  expect tab.texts(css(".crowded-out .words")) == ["I won't"]
}

test "the ranking says when nothing is crowded out, and when there's nothing to rank" {
  tab = begin("Gordon")
  open_chat(tab, "Mom")
  compose(tab, "Sorry,")
  expect tab.texts(css(".race h3")) == ["Nothing else fits here"]
  compose(tab, "I remain|on track|kind regards.")
  expect tab.is_visible(css(".race .idle")) and tab.count(css(".race li")) == 0
}

test "a phrase's tooltip splits its score between its own uses and its habit" {
  tab = begin("Mom")
  expect tab.attribute(css(".on-bar li", showing: "Sorry,"), "title")
    == "6 of its own, and 4 from its habit"
  expect tab.attribute(css(".crowded-out li", showing: "Between us,"), "title")
    == "0 of its own, and 1 from its habit"
}
