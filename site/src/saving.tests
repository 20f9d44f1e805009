// Saves that can't be written, can't be read or are cut short.
import json
import random { Rng }
import test_tabs { BrowserTab, css, open_tab }
import ./playing { bar, begin, drift, give_up, go_back, note_lines, open_on, save_on, say_whatever }
import ./rules/players { diary_of, play }
import ./saves {
  Moves, Save, behind, cut_short, day_after, forged_thursday, moves_in_a_week, notices, unreadable,
}

with test_tabs

test "a week goes on when the device is full, and is saved once there's room" {
  tab = begin("Gordon")
  tab.set_storage_full(true)
  say_whatever(tab)
  expect tab.is_visible("Your changes couldn't be saved on this device.")
  expect tab.count(css(".unanswered")) == 2

  tab.set_storage_full(false)
  tab.click("Answer Mom")
  say_whatever(tab)
  tab.reload()
  expect tab.count(css(".unanswered")) == 1
}

test "a save that can't be read leads back to the first screen" {
  tab = open_tab("/")
  tab.store(:local, "diary", `{"important":"boss","moves":[{"send":["boss",["unheard_of"]]}]}`)
  tab.reload()
  tab.click("Play for Mom")
  expect tab.texts(css(".today")) == ["Monday"]
}

test "a save that can't be read is reported, and kept until a week is begun" {
  tab = open_on("oops")
  expect notices(tab) == [unreadable]
  tab.reload()
  expect notices(tab) == [unreadable] and tab.stored(:local, "diary") == "oops"
  tab.click("Play for Mom")
  expect tab.texts(css(".today")) == ["Monday"] and notices(tab) == []
}

test "a save for nobody keeps its marks, unless it has moves and so can't be read" {
  tab = open_on(`{"important":null,"moves":[],"told":["boss"]}`)
  expect tab.texts(css(".choice:first-child .told")) == ["Said it"] and notices(tab) == []
  tab.store(:local, "diary", `{"important":null,"moves":["sleep"],"told":["boss"]}`)
  tab.reload()
  expect tab.count(css(".told")) == 0 and notices(tab) == [unreadable]
}

test "a save that's cut short is reported, and kept until the next message" {
  tab = open_on(forged_thursday())
  expect tab.texts(css(".today")) == ["Tuesday"] and tab.count(css(".unanswered")) == 3
  expect notices(tab) == [cut_short("Tuesday")]
  tab.reload()
  expect notices(tab) == [cut_short("Tuesday")]
  expect tab.stored(:local, "diary") == forged_thursday()

  say_whatever(tab)
  expect notices(tab) == []
  tab.reload()
  expect notices(tab) == []
}

test "going back mends a save that was cut short, in every tab" {
  tab = open_on(forged_thursday())
  other = open_tab("/")
  expect notices(other) == [cut_short("Tuesday")]
  go_back(tab, :tuesday)
  expect notices(tab) == [] and notices(other) == []
}

fn stored(tab: BrowserTab) -> Text { tab.stored(:local, "diary") else panic("nothing is saved") }

test "Wednesday stays when the save loses whom it's for, and its next message mends the save" {
  tab = drift(:mom, :wednesday)
  nameless = stored(tab).replace(`"important":"mom",`, each(`"important":null,`, ""))
  tab.store(:local, "diary", nameless)
  expect tab.texts(css(".today")) == ["Wednesday"] and notices(tab) == [unreadable]
  expect stored(tab) == nameless

  say_whatever(tab)
  expect notices(tab) == []
  tab.reload()
  expect tab.texts(css(".today")) == ["Wednesday"]
  expect stored(tab) == save_on(play(:mom, :lazy, 0), :wednesday, sent: 1)
  expect note_lines(tab) == [4, 4, 2, 2].map(points => "{points} points short")
}

test "under an unreadable save, going back mends it, and giving up closes the week in every tab" {
  tab = drift(:mom, :wednesday)
  other = open_tab("/")
  damaged = each(Save.garbled, Save.nameless).text(diary_of(play(:mom, :lazy, 0)))
  tab.store(:local, "diary", damaged)

  // This unsends nothing, so there's nothing to write.
  go_back(tab, :wednesday)
  expect tab.texts(css(".today")) == ["Wednesday"]
  expect stored(tab) == damaged and notices(tab) == [unreadable]
  go_back(tab, :tuesday)
  expect stored(tab) == save_on(play(:mom, :lazy, 0), :tuesday) and notices(tab) == []

  tab.store(:local, "diary", damaged)
  give_up(other)
  expect tab.is_visible("Play for Mom") and notices(tab) == []
}

// Each field is kept, left out or given a wrong value, and the text may then be cut off.
fn draw_damage(edit rng: Rng, diary: Diary) -> Text {
  wrong = ["null", "7", `"nobody"`, "[7]", `{}`]
  var fields = List<Text>()
  for (name, value) in [
    ("important", json.encode(diary.important)),
    ("moves", json.encode(diary.moves)),
    ("told", json.encode(diary.told)),
  ] {
    match rng.below(5) {
      0 => {}
      1 => fields.push("\"{name}\":{wrong[rng.below(wrong.size)]}")
      else => fields.push("\"{name}\":{value}")
    }
  }

  text = "\{{fields.join(",")}}"
  if rng.below(6) == 0 { text.first_bytes(rng.below(text.size)) } else { text }
}

test "no save that's reported as unreadable changes the screen, or costs the week or its marks" {
  set_time_limit(2m)
  var rng = random.new(u64(each(0..4))), tried = 0
  drifted = diary_of(play(:mom, :lazy, 0))
  tab = open_tab("/")
  for _ in 0..12 {
    moves = 1 + rng.below(moves_in_a_week - 1)
    diary = Diary { important: :mom, moves: drifted.moves[..moves], told: [:boss] }
    tab.store(:local, "diary", json.encode(diary))
    tab.press("1")
    desk = tab.texts(css(".desk"))
    damaged = draw_damage(edit rng, diary)
    tab.store(:local, "diary", damaged)
    if notices(tab) != [unreadable] { continue }

    tried += 1
    expect tab.texts(css(".desk")) == desk and stored(tab) == damaged
    tab.press("backspace")
    make_next_move(tab, moves)
    expect notices(tab) == []
    expect stored(tab) == json.encode(Diary { ..diary, moves: drifted.moves[..moves + 1] })
  }

  expect tried >= 4
}

fn notices_for(save: Save) -> List<Text> {
  match save {
    :missing | :sound(_) => []
    :garbled | :nameless => [unreadable]
    :broken(good) => [cut_short(day_after(good).title)]
  }
}

test "wherever a save breaks off, the notice names the day that's shown" {
  drifted = diary_of(play(:mom, :lazy, 0))
  tab = open_tab("/")
  for good in 0..=moves_in_a_week {
    for save in [Save.sound(good), Save.broken(good)] {
      tab.store(:local, "diary", save.text(drifted))
      expect tab.texts(css(".today")) == [day_after(good).title]
      expect notices(tab) == notices_for(save)
    }
  }

  tab.click("Put the phone down")
  expect notices(tab) == [cut_short("Sunday")]
}

// A plain model of one tab: the save that it last saw, and how many moves it's showing.
data Model { stored: Save, seen: Save, shown: Int?, is_behind: Bool = false }

// A tab goes on with the week that it has, if the save becomes unreadable under it.
fn Model.catch_up(edit self) {
  if @stored != @seen { @is_behind = false }
  @seen = @stored
  match @stored {
    :missing => @shown = none
    :sound(moves) | :broken(moves) => @shown = moves
    :garbled | :nameless => {}
  }
}

fn is_bedtime(moves: Int) -> Bool { day_after(moves + 1) != day_after(moves) }

fn make_next_move(tab: BrowserTab, shown: Int?) {
  moves = shown else return tab.click("Play for Mom")
  if bar(tab).is_empty() { tab.click(css(".next")) }
  if not is_bedtime(moves) { say_whatever(tab) }
}

type Step = heard(Save) | missed(Save) | reload | move

fn draw_step(edit rng: Rng) -> Step {
  moves = Moves(rng.below(moves_in_a_week + 1))
  save = [Save.missing, :garbled, :nameless, :sound(moves), :broken(moves)][rng.below(5)]
  [Step.heard(save), :missed(save), :missed(save), :reload, :move, :move][rng.below(6)]
}

test "whatever happens to the save, the notices are true of it, and only a move changes it" {
  set_time_limit(2m)
  var rng = random.new(u64(each(0..8)))
  drifted = diary_of(play(:mom, :lazy, 0))
  tab = open_tab("/")
  var model = Model { stored: :missing, seen: :missing, shown: none }
  for _ in 0..50 {
    step = draw_step(edit rng)
    match step {
      :heard(save) | :missed(save) => {
        if save == model.stored { continue }
        tab.store(:local, "diary", save.text(drifted), is_heard: step is :heard(_))
        model.stored = save
        if step is :heard(_) { model.catch_up() }
      }
      :reload => {
        tab.reload()
        model = Model { stored: model.stored, seen: model.stored, shown: none }
        model.catch_up()
      }
      :move => {
        shown = copy model.shown
        next = Moves.of(shown.map(moves => moves + 1) else 0) else continue
        make_next_move(tab, shown)
        model.catch_up()
        model.is_behind = model.shown != shown
        if not model.is_behind {
          model = Model { stored: :sound(next), seen: :sound(next), shown: next }
        }
      }
    }

    expect notices(tab) == notices_for(model.seen) + if model.is_behind { [behind] } else { [] }
    expect tab.stored(:local, "diary") == model.stored.text(drifted)
  }
}
