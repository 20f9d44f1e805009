// Plays the page beside a plain model, which only knows the grammar and the script, and tries every
// control against a save that the tab hasn't seen.
import random
import test_tabs { BrowserTab, css, open_tab, wait }
import ./playing { bar, begin, count_tab_stops, open_chat, save_after }
import ./rules/phrases { Habit }
import ./rules/players { play }
import ./story/script

data Sent { to: Contact, day: Int, phrases: List<Phrase> }
data Model { important: Contact, day: Int = 1, sent: List<Sent> }

fn Model.new(important: Contact) -> Model {
  Model {
    important,
    sent: [
      Sent { to: :boss, day: 0, phrases: [:sorry, :i_will, :drop_everything, :kind_regards] },
      Sent { to: :mom, day: 0, phrases: [:sorry, :im_probably, :just_tired, :i_miss_you] },
      Sent { to: :sweetheart, day: 0, phrases: [:hey_you, :i_cant, :wait, :sorry_again] },
    ],
  }
}

fn Model.waiting(self) -> List<Contact> {
  Contact.all.filter(contact => {
    due = if @day < 7 { 1 } else if contact == @important { 2 } else { 0 }
    @sent.count(it => it.to == contact and it.day == @day) < due
  })
}

fn Model.bar(self, to: Contact, taps: [Phrase]) -> List<Phrase> {
  var points = List.filled(Phrase.all.size, 0)
  for used in @sent.flat_map(it => it.phrases) {
    for phrase in Phrase.all.filter(it => it.habit == used.habit) {
      points[Int(phrase)] += if phrase == used { 3 } else { 1 }
    }
  }

  asked = script.scenes(to)[@sent.count(it => it.to == to)].question
  fitting = sentence.continuations(asked, taps)
  Phrase.all.filter(it => fitting.has(it)).sorted_by(it => -points[Int(it)])[..3]
}

fn expect_same(tab: BrowserTab, model: Model, contact: Contact) {
  used = model.sent.flat_map(it => it.phrases)
  expect tab.texts(css(".today")) == [Day.all[model.day].title]
  expect tab.count(css(".unanswered")) == model.waiting().size
  expect tab.texts(css(".strengths b"))
    == Habit.all.map(habit => "{used.count(it => it.habit == habit)}")

  open_chat(tab, contact.title)
  expect tab.texts(css(".mine .phrase"))
    == model.sent.filter(it => it.to == contact).flat_map(it => it.phrases.map(p => Text(p.words)))
}

fn answer(tab: BrowserTab, edit model: Model, to: Contact, positions: [Int]) {
  open_chat(tab, to.title)
  var taps = List<Phrase>()
  for position in positions {
    offered = model.bar(to, taps)
    expect bar(tab) == offered.map(it => Text(it.words))
    tab.click(css(".suggestion:nth-child({position + 1})"))
    taps.push(offered[position])
  }

  tab.click("Send")
  wait(5s)
  model.sent.push(Sent { to, day: model.day, phrases: taps })
}

test "a week played in two tabs, with reloads and going back, matches a plain model"
    with test_tabs {
  set_time_limit(2m)
  important = each(Contact.all)
  var model = Model(important), rng = random.new(u64(Int(important)))
  tabs = [begin(important.title), open_tab("/")]

  // The player goes back twice: once within a day, and once from Sunday to an earlier one.
  var detours = [(8, 2), (22, 4 + Int(important))].list()
  while model.sent.size < 23 {
    tab = tabs[rng.below(2)]
    waiting = model.waiting()
    if detours.first() is some((size, morning)) and model.sent.size == size {
      tab.click("Go back")
      tab.click("To {Day.all[morning].title} morning")
      tab.click("Unsend it all")
      model.day = morning
      model.sent.retain(it => it.day < morning)
      _ = detours.remove(0)
    } else if waiting.is_empty() {
      model.day += 1
      tab.click("Sleep until {Day.all[model.day].title}")
    } else {
      answer(
        tab,
        edit model,
        waiting[rng.below(waiting.size)],
        List.filled_by(4, _ => rng.below(3)),
      )
    }

    onlooker = tabs[rng.below(2)]
    if rng.below(8) == 0 { onlooker.reload() }
    expect_same(onlooker, model, Contact.all[rng.below(3)])
  }

  expect detours.is_empty() and tabs[0].is_visible("Put the phone down")
}

// Each screen from which the save can be changed: how many moves lead to it, and what's then
// clicked.
table Screen  | moves: Int? | clicks: List<Text> {
  welcome     | none        | []
  whole_draft | 0           | List.filled(4, css(".suggestion:first-child"))
  bedtime     | 3           | []
  going_back  | 5           | ["Go back", "To Monday morning"]
  giving_up   | 5           | ["Go back", "Choose another sentence"]
  ending      | 26          | ["Put the phone down"]
}

fn go_to(tab: BrowserTab, screen: Screen, week: Week) {
  tab.store(:local, "diary", screen.moves.map(moves => save_after(week, moves)))
  tab.reload()
  for target in screen.clicks { tab.click(target) }
  wait(1s)
}

test "no control on any screen changes a week that its tab hasn't shown" with test_tabs {
  set_time_limit(2m)
  screen = each(Screen.all)
  week = play(:boss, :lazy, 0)

  // This is another week at the same point, so it would take the same moves.
  missed = save_after(play(:mom, :lazy, 0), screen.moves else 5)
  tab = open_tab("/")
  go_to(tab, screen, week)

  var has_caught_up = false
  for stop in 0..count_tab_stops(tab) {
    go_to(tab, screen, week)
    tab.store(:local, "diary", missed, is_heard: false)
    for _ in 0..stop { tab.press("tab") }
    tab.press("enter")
    expect tab.stored(:local, "diary") == missed
    if tab.texts(css(".note h2")) == ["On Sunday, tell Mom:"] { has_caught_up = true }
  }

  expect has_caught_up
}
