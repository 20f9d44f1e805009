// A week for Jules that drifts until Saturday, and is only just saved. Mom gets the first
// suggestions, and few ways of sending the two messages after hers are any good.
import test_tabs { BrowserTab }
import ./playing { drift, say, say_whatever }

pub const to_gordon = "Sorry,|I'd hate to|promise anything|and I miss you."
pub const to_jules = "Sorry,|I don't deserve|this|and I mean it."
pub const small_talk = "Sorry,|I'm probably|okay|and I mean it."
pub const big_answer = "Sorry,|I love|you|and I mean it."

pub fn until_saturdays_last() -> BrowserTab {
  tab = drift(:sweetheart, :saturday)
  say(tab, to_gordon)
  tab.click("Answer Mom")
  say_whatever(tab)
  tab.click("Answer Jules")
  tab
}

pub fn until_sunday() -> BrowserTab {
  tab = until_saturdays_last()
  finish_saturday(tab)
  tab
}

pub fn until_the_ending() -> BrowserTab {
  tab = until_saturdays_last()
  finish(tab)
  tab
}

fn finish_saturday(tab: BrowserTab) {
  say(tab, to_jules)
  tab.click("Sleep until Sunday")
}

// Sends Jules's last three messages, and goes on to the ending.
pub fn finish(tab: BrowserTab) {
  finish_saturday(tab)
  say(tab, small_talk)
  say(tab, big_answer)
  tab.click("Put the phone down")
}
