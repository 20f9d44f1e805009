// Plays the page beside a plain model, which only knows the grammar, the script and what each
// contact likes.
import random
import test_tabs { BrowserTab, css, open_tab, wait }
import ./playing {
  bar, begin, open_chat, open_on, preview_lines, reasons, reusable, save_on, warmths,
}
import ./rules/grammar
import ./rules/phrases { Habit }
import ./rules/players { Style, play }
import ./rules/sunday
import ./story/mood
import ./story/script

data Sent { to: Contact, day: Int, phrases: List<Phrase> }
data Model { important: Contact, day: Int = 1, sent: List<Sent> }

fn Model.new(important: Contact) -> Model {
  Model {
    important,
    sent: [
      Sent { to: :boss, day: 0, phrases: [:sorry, :i_will, :drop_everything, :kind_regards] },
      Sent { to: :mom, day: 0, phrases: [:sorry, :im_probably, :just_tired, :i_miss_you] },
      Sent { to: :sweetheart, day: 0, phrases: [:hey_you, :i_cant, :wait, :sorry_again] },
    ],
  }
}

fn Model.waiting(self) -> List<Contact> {
  Contact.all.filter(contact => {
    due = if @day < 7 { 1 } else if contact == @important { 2 } else { 0 }
    @sent.count(it => it.to == contact and it.day == @day) < due
  })
}

// The phrases that could come next, each with its points, best first.
fn Model.ranking(self, asked: Question, taps: [Phrase]) -> List<(Int, Phrase)> {
  used = @sent.flat_map(it => it.phrases)
  scored = sentence.continuations(asked, taps).map(phrase => {
    (used.sum(it => if it == phrase { 3 } else { Int(it.habit == phrase.habit) }), phrase)
  })

  scored.sorted_by(((points, phrase)) => (-points, Int(phrase)))
}

fn Model.asked(self, to: Contact) -> Question {
  script.scenes(to)[@sent.count(it => it.to == to)].question
}

fn Model.bar(self, to: Contact, taps: [Phrase]) -> List<Phrase> {
  @ranking(@asked(to), taps)[..3].map(it => it.1)
}

// The earlier messages of this chat whose every phrase would come up on the bar again.
fn Model.reusable(self, to: Contact) -> List<List<Phrase>> {
  if not @waiting().has(to) { return [] }
  earlier = @sent.filter(it => it.to == to).map(it => it.phrases)
  earlier.filter(taps => [0, 1, 2, 3].all(at => @bar(to, taps[..at]).has(taps[at])))
}

// Each line of the note is given a point at a time, until fewer than three phrases beat it.
fn Model.shortfalls(self) -> List<Int> {
  note = sunday.note(@important)
  List.filled_by(4, at => {
    all = @ranking(note.question, note.phrases[..at])
    (own, phrase) = all.first_where(it => it.1 == note.phrases[at]) else panic("it isn't listed")
    var extra = 0
    while all.count(it => (-it.0, Int(it.1)) < (-own - extra, Int(phrase))) >= 3 { extra += 1 }
    extra
  })
}

fn standing(shortfall: Int) -> Text {
  ["ready", "1 point short"].get(shortfall) else "{shortfall} points short"
}

fn figure(value: Int) -> Text { "{value}".replace("-", "−") }

fn change(value: Int) -> Text {
  if value > 0 { "+{value}" } else { figure(value) }
}

data Row { day: Int, meaning: Text, answer: Int, opener: Int, ending: Int, warmth: Int }

fn Model.rows(self, contact: Contact) -> List<Row> {
  var rows = List<Row>(), warmth = 0
  for at, message in @sent.filter(it => it.to == contact) {
    (scene, phrases) = (script.scenes(contact)[at], message.phrases)
    gist = grammar.completions(scene.question, phrases[1]).gist_of(phrases[2]) else panic("no gist")
    names = if scene.question == :reproach { ["owning up", "denial"] } else { ["yes", "no"] }
    answer = if gist == :dodge { -1 } else { Int(gist == scene.hoped_for) }
    opener = mood.liking(contact, phrases[0].habit)
    ending = mood.liking(contact, phrases[3].habit)
    warmth += answer + opener + ending
    rows.push(Row {
      day: message.day,
      meaning: names.get(Int(gist)) else "dodge",
      answer,
      opener,
      ending,
      warmth,
    })
  }

  rows
}

fn Model.warmth(self, contact: Contact) -> Int { @rows(contact).last()?.warmth else 0 }

fn Model.warmths(self) -> List<Text> { Contact.all.map(contact => figure(@warmth(contact))) }

// Tries every way to play on from these taps, as far as the big question.
fn Model.could_say_it(self, taps: [Phrase]) -> Bool {
  to = @waiting().first() else return Model { ..self, day: @day + 1 }.could_say_it([])
  if @sent.count(it => it.day == 7) == 1 {
    wanted = sunday.note(to).phrases
    return @bar(to, wanted[..1]).has(wanted[1]) and @bar(to, wanted[..2]).has(wanted[2])
  }

  if taps.size < 4 {
    return @bar(to, taps).any(tap => @could_say_it(taps + [tap]))
  }

  Model { ..self, sent: @sent + [Sent { to, day: @day, phrases: taps }] }.could_say_it([])
}

// That's judged from Saturday's second message on, and in the end by what was said.
fn Model.is_lost(self) -> Bool {
  if @sent.get(22) is some(last) {
    return last.phrases[1..3] != sunday.note(@important).phrases[1..3]
  }

  @sent.count(it => it.day == 6) >= 2 and not @could_say_it([])
}

// What the preview should say of the message that turns this week into the later one.
fn Model.preview(self, later: Model, message: Sent) -> List<Text> {
  (to, taps) = (message.to, message.phrases)
  row = later.rows(to).last() else panic("it wasn't sent")
  base = @warmth(to) + row.opener + row.ending
  results: List<Int> = if row.meaning == "dodge" { [base - 1] } else { [base, base + 1] }
  expect results.has(row.warmth)
  var moods =
    results.map(it => ["Cold", "Wary", "Steady", "Warm"][[-4, 0, 5].count(from => it >= from)])
  if moods.first() == moods.last() { moods.truncate(1) }

  var lines: List<Text> = [
    "{to.title} will take this as a {row.meaning}.".replace("a owning", "owning"),
    "Opener {change(row.opener)}, ending {change(row.ending)}.",
    "Warmth from {figure(@warmth(to))} to {results.map(figure).join(" or ")}, {moods.join(" or ")}.",
  ]
  place = (@day, later.sent.count(it => it.day == @day))
  if place is (6, 2) | (6, 3) | (7, 1) and not @is_lost() and not later.could_say_it([]) {
    lines.push("After this, there'd be no way left to say it.")
  }

  wanted = sunday.note(@important).phrases
  if place == (7, 2) {
    lines.push(
      if taps == wanted {
        "This says it word for word."
      } else if taps[1..3] == wanted[1..3] {
        "This says it, more or less."
      } else {
        "This doesn't say it."
      }
    )
  }

  lines
}

fn expect_preview(tab: BrowserTab, model: Model, later: Model, message: Sent) {
  expect preview_lines(tab) == model.preview(later, message)
  now = model.shortfalls()
  afterward = if later.sent.size == 23 { now } else { later.shortfalls() }
  expect tab.texts(css(".standing, .shift")) == [0, 1, 2, 3].flat_map(at => {
    var texts: List<Text> = [standing(now[at])]
    if afterward[at] != now[at] {
      texts.push(if afterward[at] == 0 { "ready" } else { "{afterward[at]} short" })
    }

    texts
  })

  expect tab.count(css(".gain")) == [0, 1, 2, 3].count(at => afterward[at] < now[at])
}

// Reads every contact's rows, and then the ending's.
fn expect_same_looking_back(tab: BrowserTab, model: Model) {
  for contact in Contact.all {
    expect reasons(tab, contact.title) == model.rows(contact).map(row => {
      added = [row.answer, row.opener, row.ending].map(change).join(" ")
      "{Day.all[row.day].title} {row.meaning} {added} {figure(row.warmth)}"
    })
  }

  tab.click("Put the phone down")
  expect tab.texts(css(".mornings tbody tr")) == [1, 2, 3, 4, 5, 6, 7].map(day => {
    morning = Model { ..model, day, sent: model.sent.filter(it => it.day < day) }
    cells = morning.shortfalls().map(standing) + morning.warmths()
    "{Day.all[day].title} {cells.join(" ")} Go back"
  })
}

fn expect_same(tab: BrowserTab, model: Model, contact: Contact) {
  used = model.sent.flat_map(it => it.phrases)
  expect tab.texts(css(".today")) == [Day.all[model.day].title]
  expect tab.count(css(".unanswered")) == model.waiting().size
  expect tab.texts(css(".strengths b"))
    == Habit.all.map(habit => "{used.count(it => it.habit == habit)}")

  (is_given_up, is_over) = (model.is_lost(), model.sent.size == 23)
  summary = tab.texts(css(".summary"))[0]
  expect summary.contains("no way left") == (is_given_up and not is_over)
  expect summary.contains("It went unsaid") == (is_given_up and is_over)
  expect summary.contains("It's been said") == (is_over and not is_given_up)
  expect tab.is_visible("Stuck?")
    == (model.shortfalls().any(it => it > 0) and not model.sent.any(it => it.day == 7))
  expect tab.texts(css(".standing")) == model.shortfalls().map(standing)
  expect warmths(tab) == model.warmths()

  open_chat(tab, contact.title)
  expect tab.texts(css(".mine .phrase"))
    == model.sent.filter(it => it.to == contact).flat_map(it => it.phrases.map(p => Text(p.words)))
  expect reusable(tab) == model.reusable(contact).map(taps => sentence.written(taps))
}

fn answer(tab: BrowserTab, edit model: Model, to: Contact, positions: [Int]) {
  open_chat(tab, to.title)
  var taps = List<Phrase>()
  for position in positions {
    offered = model.bar(to, taps)
    expect bar(tab) == offered.map(it => Text(it.words))
    tab.click(css(".suggestion:nth-child({position + 1})"))
    taps.push(offered[position])
  }

  send_draft(tab, edit model, to, taps)
}

fn send_draft(tab: BrowserTab, edit model: Model, to: Contact, taps: [Phrase]) {
  message = Sent { to, day: model.day, phrases: taps }
  later = Model { ..model, sent: model.sent + [message] }
  expect_preview(tab, model, later, message)
  tab.click("Send")
  wait(5s)
  model = later
}

test "a week played in two tabs, with reloads and going back, matches a plain model"
    with test_tabs {
  set_time_limit(2m)
  important = each(Contact.all)
  var model = Model(important), rng = random.new(u64(Int(important)))
  tabs = [begin(important.title), open_tab("/")]

  // The player goes back twice: once within a day, and once from Sunday to an earlier one.
  var detours = [(8, 2), (22, 4 + Int(important))].list()
  while model.sent.size < 23 {
    tab = tabs[rng.below(2)]
    waiting = model.waiting()
    if detours.first() is some((size, morning)) and model.sent.size == size {
      playing.go_back(tab, Day.all[morning])
      model.day = morning
      model.sent.retain(it => it.day < morning)
      _ = detours.remove(0)
    } else if waiting.is_empty() {
      model.day += 1
      tab.click("Sleep until {Day.all[model.day].title}")
    } else {
      answer(
        tab,
        edit model,
        waiting[rng.below(waiting.size)],
        List.filled_by(4, _ => rng.below(3)),
      )
    }

    onlooker = tabs[rng.below(2)]
    if rng.below(8) == 0 { onlooker.reload() }
    expect_same(onlooker, model, Contact.all[rng.below(3)])
  }

  expect detours.is_empty() and tabs[0].is_visible("Put the phone down")
  expect_same_looking_back(tabs[0], model)
}

test "a weekend's note and warning say that there's no way left exactly when the model finds none"
    with test_tabs {
  set_time_limit(2m)
  (important, style) = (each(Contact.all), each(Style.all))
  seed = u64(4 * Int(important) + Int(style))
  week = play(important, style, seed)
  weekdays =
    week.sent[..18].map(it => Sent { to: it.to, day: Int(it.day), phrases: it.sentence.phrases })
  var model = Model { important, day: 6, sent: weekdays }, rng = random.new(seed)
  tab = open_on(save_on(week, :saturday))
  while model.sent.size < 23 {
    if model.waiting().is_empty() {
      model.day += 1
      tab.click("Sleep until Sunday")
    } else {
      waiting = model.waiting()
      answer(
        tab,
        edit model,
        waiting[rng.below(waiting.size)],
        List.filled_by(4, _ => rng.below(3)),
      )
    }

    expect_same(tab, model, important)
  }
}

test "a week in which a message is reused whenever one can be matches the plain model"
    with test_tabs {
  set_time_limit(2m)
  important = each(Contact.all)
  var model = Model(important), rng = random.new(u64(Int(important))), reused = 0
  tab = begin(important.title)
  while model.sent.size < 23 {
    to = model.waiting().first() else {
      model.day += 1
      tab.click("Sleep until {Day.all[model.day].title}")
      continue
    }

    expect_same(tab, model, to)
    choices = model.reusable(to)
    if choices.is_empty() {
      answer(tab, edit model, to, List.filled_by(4, _ => rng.below(3)))
      continue
    }

    // Anything from an empty draft to a whole one is replaced.
    for _ in 0..rng.below(5) { tab.press("2") }
    chosen = rng.below(choices.size)
    tab.click(css(":nth-child({chosen + 1} of :has(> .reuse)) > .reuse"))
    send_draft(tab, edit model, to, choices[chosen])
    reused += 1
  }

  expect reused >= 3
  expect_same(tab, model, important)
  expect_same_looking_back(tab, model)
}
