import test_tabs { css }
import ../playing { drift }

test "a morning's lock screen counts down to Sunday" with test_tabs {
  (day, words) = each((Day.saturday, "1 day until Sunday"), (Day.sunday, "Here it comes."))
  expect drift(:mom, day).has_text(css(".morning"), words)
}
