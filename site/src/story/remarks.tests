test "each contact remarks in their own voice" {
  expect on_phrase(:boss, :tiger) == "I am not a tiger. I am a regional director."
  expect on_phrase(:mom, :tiger) == "Nobody has called me tiger since your father."
  expect on_phrase(:sweetheart, :tiger) == "rawr. sorry. i'm at work"
}

test "Jules doesn't take an email for socks, or socks for an email" {
  expect on_phrase(:sweetheart, :per_my_email) == "did you just per-my-last-email me"
  expect on_phrase(:sweetheart, :wearing_socks) == "no socks. scandalous"
}

test "a remark on a habit gives the real count" {
  times = each(5, 12)
  expect on_habit(each(Contact.all), each(Habit.all), times).contains("hat's {times} ")
}

test "a remark on a repeat names the day of the first message" {
  expect on_repeat(:boss, :wednesday) == "You sent me those exact words on Wednesday. Efficient."
  expect on_repeat(:mom, :tuesday) == "You said exactly that on Tuesday. Is this a recording?"
  expect on_repeat(:sweetheart, :friday).starts_with("you sent me that exact text on friday.")
  expect on_repeat(each(Contact.all), :last_week).contains(" last week.")
}

type Cause = phrase(Phrase) | habit(Habit) | repeat

// What provokes each of a contact's remarks, and a few words that only that remark has.
table cues(contact: Contact) -> List<(Cause, Text)> {
  :boss       => [
    (:phrase(:dont_be_mad), "I'm never mad"),
    (:phrase(:dont_hate_me), "I don't hate you"),
    (:phrase(:existing), "Existing is fine"),
    (:phrase(:with_respect), "respect.” Finally"),
    (:phrase(:per_my_email), "haven't read it"),
    (:phrase(:going_forward), "forward.” That's management"),
    (:phrase(:circle_back), "taught you that one"),
    (:phrase(:tiger), "not a tiger"),
    (:phrase(:hey_you), "It's Gordon"),
    (:phrase(:gorgeous), "had a haircut"),
    (:phrase(:you_snack), "looked up “snack”"),
    (:phrase(:wink_wink), "Why are you winking"),
    (:phrase(:resist_you), "resist me"),
    (:phrase(:get_you_alone), "One-on-ones"),
    (:phrase(:dress_to_kill), "dress code"),
    (:phrase(:a_cold_shower), "your showers"),
    (:phrase(:all_yours), "Only contractually"),
    (:phrase(:wearing_socks), "Socks are mandatory"),
    (:phrase(:that_smile), "my smile"),
    (:phrase(:between_us), "Nothing is between us"),
    (:phrase(:honestly), "need for honesty"),
    (:phrase(:i_miss_you), "eleven feet away"),
    (:phrase(:being_scared), "We're all scared"),
    (:phrase(:look), "“look” me"),
    (:phrase(:thats_final), "“Final.” I'm not used"),
    (:phrase(:just_this_once), "Just this once"),
    (:phrase(:end_of_story), "the story ends"),
    (:habit(:sorry), "apologies I have on file"),
    (:habit(:office), "jargon"),
    (:habit(:flirty), "Denise from HR"),
    (:habit(:honest), "displays of feeling"),
    (:habit(:firm), "taken a tone"),
    (:repeat, "words on Monday. Efficient"),
  ]
  :mom        => [
    (:phrase(:dont_be_mad), "ever been mad"),
    (:phrase(:dont_hate_me), "Hate you! I kept"),
    (:phrase(:existing), "nineteen hours"),
    (:phrase(:worth_the_worry), "worth the worry"),
    (:phrase(:with_respect), "respect”? Are you suing"),
    (:phrase(:per_my_email), "What email?"),
    (:phrase(:kind_regards), "regards.” I gave birth"),
    (:phrase(:going_forward), "forward where?"),
    (:phrase(:circle_back), "Don't circle, dear"),
    (:phrase(:an_agenda), "agenda is a cheese ball"),
    (:phrase(:aligned), "chiropractor"),
    (:phrase(:tiger), "tiger since your father"),
    (:phrase(:hey_you), "you” is what we call the cat"),
    (:phrase(:gorgeous), "Gorgeous! What do you want"),
    (:phrase(:you_snack), "If you're hungry"),
    (:phrase(:wink_wink), "in your eye"),
    (:phrase(:resist_you), "meant for your friend"),
    (:phrase(:get_you_alone), "your MOTHER"),
    (:phrase(:a_cold_shower), "your boiler"),
    (:phrase(:wearing_socks), "socks! In this weather"),
    (:phrase(:between_us), "won't tell a soul"),
    (:phrase(:honestly), "start with “honestly”"),
    (:phrase(:i_miss_you), "miss you too. I've written"),
    (:phrase(:to_be_clear), "like your grandmother"),
    (:phrase(:look), "I'm looking"),
    (:phrase(:thats_final), "final” is my line"),
    (:habit(:sorry), "you've apologized"),
    (:habit(:office), "like a bank"),
    (:habit(:flirty), "shown them to Carol"),
    (:habit(:honest), "real things"),
    (:habit(:firm), "put your foot down"),
    (:repeat, "Is this a recording"),
  ]
  :sweetheart => [
    (:phrase(:dont_be_mad), "why would i be mad"),
    (:phrase(:dont_hate_me), "hate you?? i showed"),
    (:phrase(:if_thats_okay), "it's okay"),
    (:phrase(:existing), "keep existing"),
    (:phrase(:be_in_the_way), "you in the way"),
    (:phrase(:with_respect), "respect”. am i being let go"),
    (:phrase(:per_my_email), "per-my-last-email"),
    (:phrase(:kind_regards), "regards?? we have kissed"),
    (:phrase(:going_forward), "quarterly objective"),
    (:phrase(:circle_back), "sharks circle back"),
    (:phrase(:an_agenda), "item 1"),
    (:phrase(:the_optics), "the optics"),
    (:phrase(:tiger), "rawr"),
    (:phrase(:hey_you), "hey you yourself"),
    (:phrase(:gorgeous), "gorgeous! i'm holding"),
    (:phrase(:you_snack), "snack status"),
    (:phrase(:wink_wink), "type out a wink"),
    (:phrase(:wearing_socks), "socks. scandalous"),
    (:phrase(:get_you_alone), "jellyfish are blushing"),
    (:phrase(:between_us), "an us for things"),
    (:phrase(:i_mean_it), "you mean it"),
    (:phrase(:i_miss_you), "miss you too. it's very"),
    (:phrase(:being_scared), "scared is allowed"),
    (:phrase(:to_be_clear), "decisive"),
    (:phrase(:thats_final), "final! ok your honor"),
    (:habit(:sorry), "sorries"),
    (:habit(:office), "memos"),
    (:habit(:flirty), "lines, and they're all working"),
    (:habit(:honest), "sincere things"),
    (:habit(:firm), "firm stances"),
    (:repeat, "if you're a robot"),
  ]
}

fn remark(contact: Contact, cause: Cause) -> Text? {
  match cause {
    :phrase(phrase) => on_phrase(contact, phrase).map(it => Text(it))
    :habit(habit) => on_habit(contact, habit, 5)
    :repeat => on_repeat(contact, :monday)
  }
}

// A cue may not fit a second remark, or the two could change places unnoticed.
test "every remark is made by the contact, and for the cause, that it was written for" {
  causes =
    Phrase.all.map(it => Cause.phrase(it)) + Habit.all.map(it => Cause.habit(it)) + [Cause.repeat]
  occasions = Contact.all.flat_map(contact => causes.map(cause => (contact, cause)))
  for (contact, cause) in occasions {
    (_, words) = cues(contact).first_where(cue => cue.0 == cause) else {
      expect remark(contact, cause) is none
      continue
    }

    expect occasions.filter(((who, why)) => remark(who, why)?.contains(words) else false)
      == [(contact, cause)]
  }
}
