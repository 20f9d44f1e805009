// What every clause means, written out in English. No proof can say that "I blame you" is a denial,
// so a clause that's added to the grammar has to be read, and listed here too.
import ./sentence

// Each line is a stem and its completions, as in "I blame: you, the process".
fn clauses(lines: [Str]) -> List<Text> {
  var found = List<Text>()
  for line in lines {
    (stem, rest) = line.cut(':')
    for completion in (rest else panic("{line} has no colon")).split(',') {
      found.push("{stem}{completion}")
    }
  }

  found.sorted()
}

// Asks `understand` itself, which is what a contact hears by.
fn heard_as(question: Question, gist: Gist) -> List<Text> {
  var found = List<Text>()
  opener = openers(question)[0]
  for stem in sentence.continuations(question, [opener]) {
    for completion in sentence.continuations(question, [opener, stem]) {
      ending = sentence.continuations(question, [opener, stem, completion])[0]
      if sentence.understand(question, [opener, stem, completion, ending])?.gist == gist {
        found.push("{stem.words} {completion.words}")
      }
    }
  }

  found.sorted()
}

test "“Can you do this for me?” is agreed to, refused or put off" {
  expect heard_as(:favor, :yes) == clauses([
    "I should: have offered",
    "I'd hate to: let you down, keep you waiting, say no",
    "I'll: do it, drop everything",
    "I won't: let you down, keep you waiting",
  ])
  expect heard_as(:favor, :no)
    == clauses(["I should: say no, sleep instead", "I'll: pass", "I won't: do it, drop everything"])
  expect heard_as(:favor, :dodge) == clauses([
    "I should: check my calendar",
    "I'd hate to: promise anything",
    "I'll: circle back",
    "I won't: promise anything",
  ])
}

test "“Will you come?” is accepted, declined or put off" {
  expect heard_as(:invitation, :yes) == clauses([
    "I should: dress to kill",
    "I'll: be there, dress to kill",
    "I'd love to: be there, get you alone",
    "I need: you",
    "I can't: wait, resist you, say no",
  ])
  expect heard_as(:invitation, :no) == clauses([
    "I should: say no, sleep instead",
    "I'll: pass, only be in the way",
    "I'd love to: pass",
    "I need: a night off",
    "I can't: be there, apologize enough",
  ])
  expect heard_as(:invitation, :dodge) == clauses([
    "I should: check my calendar",
    "I'll: circle back",
    "I'd love to: check my calendar",
    "I need: an agenda, a cold shower",
  ])
}

test "“Are you all right?” gets a yes, a no or a change of subject" {
  expect heard_as(:check_in, :yes)
    == clauses(["I'm probably: okay", "I remain: on track", "I'm not: complaining"])
  expect heard_as(:check_in, :no) == clauses([
    "I'm probably: a mess, done for today",
    "I remain: a mess, at capacity",
    "I'm not: on track",
  ])
  expect heard_as(:check_in, :dodge) == clauses([
    "I'm probably: just tired, blushing",
    "I remain: all yours",
    "I'm not: worth the worry, wearing socks, taking questions",
  ])
}

test "“Do you like it?” gets praise, dislike or no opinion" {
  expect heard_as(:opinion, :yes) == clauses([
    "I don't deserve: this",
    "I appreciate: the initiative, your taste",
    "I'm into: this",
    "I love: this, the initiative, your taste",
    "I'm not: complaining",
  ])
  expect heard_as(:opinion, :no)
    == clauses(["I'm into: none of it", "I love: none of it", "I'm not: aligned"])
  expect heard_as(:opinion, :dodge) == clauses([
    "I don't deserve: you, your patience, an opinion",
    "I appreciate: you, your patience",
    "I'm into: you, that smile",
    "I love: whatever you pick",
    "I'm not: blushing, taking questions",
  ])
}

test "“What have you done?” is owned up to, denied or deflected" {
  expect heard_as(:reproach, :yes) == clauses([
    "I apologize for: everything, existing",
    "I blame: myself",
    "I admit: everything, being scared",
  ])
  expect heard_as(:reproach, :no)
    == clauses(["I apologize for: nothing", "I blame: you, the process", "I admit: nothing"])
  expect heard_as(:reproach, :dodge)
    == clauses(["I apologize for: the optics", "I blame: that smile", "I admit: blushing"])
}

test "“You'll do it, won't you?” has only one refusal" {
  expect heard_as(:ultimatum, :yes) == clauses([
    "I should: do it, have offered",
    "I'd hate to: let you down, make a fuss, say no",
    "I'd love to: do it, drop everything",
    "I won't: let you down, make a fuss, keep you waiting, say no",
  ])
  expect heard_as(:ultimatum, :no) == ["I won't do it"]
  expect heard_as(:ultimatum, :dodge) == clauses([
    "I should: check my calendar",
    "I'd love to: check my calendar",
    "I won't: promise anything",
  ])
}

test "Sunday's “Are you okay?” has only one admission" {
  expect heard_as(:worry, :yes)
    == clauses(["I'm probably: okay", "I remain: okay, on track", "I'm not: complaining"])
  expect heard_as(:worry, :no) == ["I'm not okay"]
  expect heard_as(:worry, :dodge) == clauses([
    "I'm probably: just tired, blushing",
    "I don't deserve: you, this, your patience",
    "I remain: all yours",
    "I'm not: worth the worry, wearing socks, taking questions",
  ])
}

test "“Is there anything you want to tell me?” has only one declaration" {
  expect heard_as(:heart, :yes) == ["I love you"]
  expect heard_as(:heart, :no) == clauses([
    "I don't deserve: you, an opinion",
    "I appreciate: the initiative",
    "I'm into: whatever you pick",
    "I need: a night off",
    "I love: the initiative, whatever you pick",
    "I can't: be there, promise anything, apologize enough",
  ])
  expect heard_as(:heart, :dodge) == clauses([
    "I don't deserve: your patience",
    "I appreciate: you, your patience",
    "I'm into: this, that smile",
    "I need: an agenda, a cold shower",
    "I love: this, your taste, that smile",
  ])
}

test "an ending doesn't contradict what the clause meant" {
  expect Gist.all.filter(gist => endings(gist).has(:just_this_once)) == [:yes]
  expect Gist.all.filter(gist => endings(gist).has(:thats_final)) == [:no]
}
