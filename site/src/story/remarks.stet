// What a contact says about how you put something, before they reply to what you meant.
import ../rules/phrases { Habit, Phrase }
import ./scene { Contact, Day }

// Said the first time that the contact picks up on a phrase.
pub fn on_phrase(contact: Contact, phrase: Phrase) -> Str? {
  match contact {
    :boss => boss_on(phrase)
    :mom => mom_on(phrase)
    :sweetheart => sweetheart_on(phrase)
  }
}

table boss_on(phrase: Phrase) -> Str? {
  :dont_be_mad    => "I'm never mad. I'm “following up”."
  :dont_hate_me   => "I don't hate you. I rarely think of you."
  :existing       => "Existing is fine, during business hours."
  :with_respect   => "“With respect.” Finally, some."
  :per_my_email   => "I haven't read it, but I admire the phrase."
  :going_forward  => "“Going forward.” That's management material."
  :circle_back    => "I taught you that one."
  :tiger          => "I am not a tiger. I am a regional director."
  :hey_you        => "It's Gordon. It says so on my door."
  :gorgeous       => "I've had a haircut, but that's no excuse."
  :you_snack      => "I have looked up “snack” and informed my wife."
  :wink_wink      => "Why are you winking? What do you know?"
  :resist_you     => "Please try to resist me."
  :get_you_alone  => "One-on-ones are booked through my calendar."
  :dress_to_kill  => "The dress code is business casual."
  :a_cold_shower  => "I don't need to know about your showers."
  :all_yours      => "Only contractually."
  :wearing_socks  => "Socks are mandatory in the warehouse."
  :that_smile     => "Leave my smile out of this. It's mostly crowns."
  :between_us     => "Nothing is between us. IT reads these."
  :honestly       => "There's no need for honesty."
  :i_miss_you     => "You sit eleven feet away from me."
  :being_scared   => "We're all scared. That's what the mugs are for."
  :look           => "Don't “look” me."
  :thats_final    => "“Final.” I'm not used to hearing that from below."
  :just_this_once => "Of course. Just this once. Like the other times."
  :end_of_story   => "I decide when the story ends."
  else            => none
}

table mom_on(phrase: Phrase) -> Str? {
  :dont_be_mad     => "When have I ever been mad? Apart from 2009."
  :dont_hate_me    => "Hate you! I kept all your teeth."
  :existing        => "Don't you dare. That took me nineteen hours."
  :worth_the_worry => "I'll decide what's worth the worry."
  :with_respect    => "“With respect”? Are you suing me?"
  :per_my_email    => "What email? Is it in the printer?"
  :kind_regards    => "“Kind regards.” I gave birth to you."
  :going_forward   => "Going forward where? Wear a coat."
  :circle_back     => "Don't circle, dear, you'll get dizzy."
  :an_agenda       => "The agenda is a cheese ball."
  :aligned         => "Carol knows a good chiropractor."
  :tiger           => "Nobody has called me tiger since your father."
  :hey_you         => "“Hey you” is what we call the cat."
  :gorgeous        => "Gorgeous! What do you want?"
  :you_snack       => "If you're hungry, just say so."
  :wink_wink       => "Is something in your eye? Don't rub it."
  :resist_you      => "I think that one was meant for your friend."
  :get_you_alone   => "This is your MOTHER."
  :a_cold_shower   => "Is your boiler out again?"
  :wearing_socks   => "No socks! In this weather!"
  :between_us      => "I won't tell a soul. Only Carol."
  :honestly        => "I do like it when you start with “honestly”."
  :i_miss_you      => "I miss you too. I've written the date down."
  :to_be_clear     => "You sound just like your grandmother. Good."
  :look            => "I'm looking. I've got my glasses on."
  :thats_final     => "“That's final” is my line."
  else             => none
}

table sweetheart_on(phrase: Phrase) -> Str? {
  :dont_be_mad   => "why would i be mad?? now i'm nervous"
  :dont_hate_me  => "hate you?? i showed you my octopus"
  :if_thats_okay => "it's okay. you don't need a permit"
  :existing      => "please keep existing, i have plans"
  :be_in_the_way => "i like you in the way"
  :with_respect  => "“with respect”. am i being let go"
  :per_my_email  => "did you just per-my-last-email me"
  :kind_regards  => "kind regards?? we have kissed"
  :going_forward => "love to be a quarterly objective"
  :circle_back   => "the sharks circle back. it's never good"
  :an_agenda     => "item 1: me. no other business"
  :the_optics    => "the optics. wow. ok senator"
  :tiger         => "rawr. sorry. i'm at work"
  :hey_you       => "hey you yourself"
  :gorgeous      => "gorgeous! i'm holding a bucket of squid but i'll take it"
  :you_snack     => "snack status confirmed. telling the otters"
  :wink_wink     => "did you just type out a wink"
  :wearing_socks => "no socks. scandalous"
  :get_you_alone => "oh my. the jellyfish are blushing"
  :between_us    => "i like there being an us for things to be between"
  :i_mean_it     => "i can tell you mean it"
  :i_miss_you    => "i miss you too. it's very inconvenient"
  :being_scared  => "scared is allowed. i'm scared too"
  :to_be_clear   => "ooh. decisive"
  :thats_final   => "final! ok your honor"
  else           => none
}

// Said once a habit has become a pattern. `times` counts openers and endings in this chat alone.
pub table on_habit(contact: Contact, habit: Habit, times: Int) -> Text {
  :boss       | :sorry  | _ => "That's {times} apologies I have on file. It makes you very easy to ask."
  :boss       | :office | _ => "That's {times} lovely bits of jargon. I've been forwarding them to people."
  :boss       | :flirty | _ => "That's {times} incidents. Denise from HR is now on this thread."
  :boss       | :honest | _ => "That's {times} displays of feeling. We have a hotline for that."
  :boss       | :firm   | _ => "That's {times} times you've taken a tone. Have you had another offer?"
  :mom        | :sorry  | _ => "That's {times} times you've apologized to me. What have you done?"
  :mom        | :office | _ => "That's {times} times you've talked to me like a bank."
  :mom        | :flirty | _ => "That's {times} of these now. I've shown them to Carol, and she's worried too."
  :mom        | :honest | _ => "That's {times} real things you've said to me. I'm keeping a list."
  :mom        | :firm   | _ => "That's {times} times you've put your foot down. I'm a little proud."
  :sweetheart | :sorry  | _ => "that's {times} sorries. you're allowed to just be here, you know"
  :sweetheart | :office | _ => "that's {times} memos. are we dating or merging"
  :sweetheart | :flirty | _ => "that's {times} lines, and they're all working. is there anything under them?"
  :sweetheart | :honest | _ => "that's {times} sincere things. i've screenshotted every one"
  :sweetheart | :firm   | _ => "that's {times} firm stances. kevin respects you"
}

// Said when a message is the same as an earlier one, word for word.
pub fn on_repeat(contact: Contact, day: Day) -> Text {
  when = if day == :last_week { "last week" } else { "on {day.title}" }
  match contact {
    :boss => "You sent me those exact words {when}. Efficient."
    :mom => "You said exactly that {when}. Is this a recording?"
    :sweetheart => "you sent me that exact text {when.lower_ascii()}. blink twice if you're a robot"
  }
}
