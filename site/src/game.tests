// Plays the page beside a plain model, which only knows the grammar and the script, and tries every
// control against a save that the tab hasn't seen.
import random
import test_tabs { BrowserTab, css, open_tab, wait }
import ./playing { bar, begin, count_tab_stops, open_chat, open_on, save_after }
import ./rules/phrases { Habit }
import ./rules/players { Style, play }
import ./rules/sunday
import ./story/script

data Sent { to: Contact, day: Int, phrases: List<Phrase> }
data Model { important: Contact, day: Int = 1, sent: List<Sent> }

fn Model.new(important: Contact) -> Model {
  Model {
    important,
    sent: [
      Sent { to: :boss, day: 0, phrases: [:sorry, :i_will, :drop_everything, :kind_regards] },
      Sent { to: :mom, day: 0, phrases: [:sorry, :im_probably, :just_tired, :i_miss_you] },
      Sent { to: :sweetheart, day: 0, phrases: [:hey_you, :i_cant, :wait, :sorry_again] },
    ],
  }
}

fn Model.waiting(self) -> List<Contact> {
  Contact.all.filter(contact => {
    due = if @day < 7 { 1 } else if contact == @important { 2 } else { 0 }
    @sent.count(it => it.to == contact and it.day == @day) < due
  })
}

fn Model.bar(self, to: Contact, taps: [Phrase]) -> List<Phrase> {
  used = @sent.flat_map(it => it.phrases)
  asked = script.scenes(to)[@sent.count(it => it.to == to)].question
  scored = sentence.continuations(asked, taps).map(phrase => {
    (used.sum(it => if it == phrase { 3 } else { Int(it.habit == phrase.habit) }), phrase)
  })

  scored.sorted_by(((points, phrase)) => (-points, Int(phrase)))[..3].map(it => it.1)
}

// Tries every way to play on from these taps, as far as the big question.
fn Model.could_say_it(self, taps: [Phrase]) -> Bool {
  to = @waiting().first() else return Model { ..self, day: @day + 1 }.could_say_it([])
  if @sent.count(it => it.day == 7) == 1 {
    wanted = sunday.note(to).phrases
    return @bar(to, wanted[..1]).has(wanted[1]) and @bar(to, wanted[..2]).has(wanted[2])
  }

  if taps.size < 4 {
    return @bar(to, taps).any(tap => @could_say_it(taps + [tap]))
  }

  Model { ..self, sent: @sent + [Sent { to, day: @day, phrases: taps }] }.could_say_it([])
}

// That's judged from Saturday's second message until Sunday's first.
fn Model.is_lost(self) -> Bool {
  @sent.count(it => it.day == 6) >= 2 and not @sent.any(it => it.day == 7) and not @could_say_it([])
}

fn expect_same(tab: BrowserTab, model: Model, contact: Contact) {
  used = model.sent.flat_map(it => it.phrases)
  expect tab.texts(css(".today")) == [Day.all[model.day].title]
  expect tab.count(css(".unanswered")) == model.waiting().size
  expect tab.texts(css(".strengths b"))
    == Habit.all.map(habit => "{used.count(it => it.habit == habit)}")
  expect tab.has_text(css(".summary"), "no way left") == model.is_lost()

  open_chat(tab, contact.title)
  expect tab.texts(css(".mine .phrase"))
    == model.sent.filter(it => it.to == contact).flat_map(it => it.phrases.map(p => Text(p.words)))
}

fn answer(tab: BrowserTab, edit model: Model, to: Contact, positions: [Int]) {
  open_chat(tab, to.title)
  var taps = List<Phrase>()
  for position in positions {
    offered = model.bar(to, taps)
    expect bar(tab) == offered.map(it => Text(it.words))
    tab.click(css(".suggestion:nth-child({position + 1})"))
    taps.push(offered[position])
  }

  tab.click("Send")
  wait(5s)
  model.sent.push(Sent { to, day: model.day, phrases: taps })
}

test "a week played in two tabs, with reloads and going back, matches a plain model"
    with test_tabs {
  set_time_limit(2m)
  important = each(Contact.all)
  var model = Model(important), rng = random.new(u64(Int(important)))
  tabs = [begin(important.title), open_tab("/")]

  // The player goes back twice: once within a day, and once from Sunday to an earlier one.
  var detours = [(8, 2), (22, 4 + Int(important))].list()
  while model.sent.size < 23 {
    tab = tabs[rng.below(2)]
    waiting = model.waiting()
    if detours.first() is some((size, morning)) and model.sent.size == size {
      tab.click("Go back")
      tab.click("To {Day.all[morning].title} morning")
      tab.click("Unsend it all")
      model.day = morning
      model.sent.retain(it => it.day < morning)
      _ = detours.remove(0)
    } else if waiting.is_empty() {
      model.day += 1
      tab.click("Sleep until {Day.all[model.day].title}")
    } else {
      answer(
        tab,
        edit model,
        waiting[rng.below(waiting.size)],
        List.filled_by(4, _ => rng.below(3)),
      )
    }

    onlooker = tabs[rng.below(2)]
    if rng.below(8) == 0 { onlooker.reload() }
    expect_same(onlooker, model, Contact.all[rng.below(3)])
  }

  expect detours.is_empty() and tabs[0].is_visible("Put the phone down")
}

test "a weekend's note says that there's no way left exactly when the model finds none"
    with test_tabs {
  set_time_limit(2m)
  (important, style) = (each(Contact.all), each(Style.all))
  seed = u64(4 * Int(important) + Int(style))
  week = play(important, style, seed)
  weekdays =
    week.sent[..18].map(it => Sent { to: it.to, day: Int(it.day), phrases: it.sentence.phrases })
  var model = Model { important, day: 6, sent: weekdays }, rng = random.new(seed)
  tab = open_on(save_after(week, 5 * 4))
  while model.sent.size < 23 {
    if model.waiting().is_empty() {
      model.day += 1
      tab.click("Sleep until Sunday")
    } else {
      waiting = model.waiting()
      answer(
        tab,
        edit model,
        waiting[rng.below(waiting.size)],
        List.filled_by(4, _ => rng.below(3)),
      )
    }

    expect_same(tab, model, important)
  }
}

// Each screen from which the save can be changed: how many moves lead to it, and what's then
// clicked.
table Screen   | moves: Int? | clicks: List<Text> {
  welcome      | none        | []
  whole_draft  | 0           | List.filled(4, css(".suggestion:first-child"))
  bedtime      | 3           | []
  going_back   | 5           | ["Go back", "To Monday morning"]
  giving_up    | 5           | ["Go back", "Choose another sentence"]
  ending       | 26          | ["Put the phone down"]
  looking_back | 26          | ["Put the phone down", "Go back to Friday morning"]
}

fn go_to(tab: BrowserTab, screen: Screen, week: Week) {
  tab.store(:local, "diary", screen.moves.map(moves => save_after(week, moves)))
  tab.reload()
  for target in screen.clicks { tab.click(target) }
  wait(1s)
}

test "no control on any screen changes a week that its tab hasn't shown" with test_tabs {
  set_time_limit(2m)
  screen = each(Screen.all)
  week = play(:boss, :lazy, 0)

  // This is another week at the same point, so it would take the same moves.
  missed = save_after(play(:mom, :lazy, 0), screen.moves else 5)
  tab = open_tab("/")
  go_to(tab, screen, week)

  var has_caught_up = false
  for stop in 0..count_tab_stops(tab) {
    go_to(tab, screen, week)
    tab.store(:local, "diary", missed, is_heard: false)
    for _ in 0..stop { tab.press("tab") }
    tab.press("enter")
    expect tab.stored(:local, "diary") == missed

    // Whichever control it was, the player is told why they're looking at another week.
    is_caught_up = tab.texts(css(".note h2")) == ["On Sunday, tell Mom:"]
    expect tab.has_text(css("body"), "so that didn't go through") == is_caught_up
    if is_caught_up { has_caught_up = true }
  }

  expect has_caught_up
}
