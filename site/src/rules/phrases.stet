// Everything that the phone knows how to say.
import json { Json }

// Every phrase belongs to one habit, and sending it strengthens all of that habit's phrases.
pub table Habit | label: Str {
  sorry         | "Apologetic"
  office        | "Professional"
  flirty        | "Flirty"
  honest        | "Heartfelt"
  firm          | "Firm"
}

// The rows are in the factory's order, which settles a tie. The factory is fond of an apology.
pub table Phrase    | words: Str              | habit: Habit {
  sorry             | "Sorry,"                | :sorry
  dont_be_mad       | "Don't be mad, but"     | :sorry
  i_should          | "I should"              | :sorry
  id_hate_to        | "I'd hate to"           | :sorry
  im_probably       | "I'm probably"          | :sorry
  i_dont_deserve    | "I don't deserve"       | :sorry
  i_apologize_for   | "I apologize for"       | :sorry
  drop_everything   | "drop everything"       | :sorry
  let_you_down      | "let you down"          | :sorry
  have_offered      | "have offered"          | :sorry
  apologize_enough  | "apologize enough"      | :sorry
  make_a_fuss       | "make a fuss"           | :sorry
  be_in_the_way     | "only be in the way"    | :sorry
  a_mess            | "a mess"                | :sorry
  complaining       | "complaining"           | :sorry
  worth_the_worry   | "worth the worry"       | :sorry
  just_tired        | "just tired"            | :sorry
  your_patience     | "your patience"         | :sorry
  an_opinion        | "an opinion"            | :sorry
  whatever_you_pick | "whatever you pick"     | :sorry
  everything        | "everything"            | :sorry
  existing          | "existing"              | :sorry
  myself            | "myself"                | :sorry
  sorry_again       | "sorry again."          | :sorry
  if_thats_okay     | "if that's okay?"       | :sorry
  dont_hate_me      | "please don't hate me." | :sorry

  with_respect      | "With respect,"         | :office
  per_my_email      | "Per my last email,"    | :office
  i_will            | "I'll"                  | :office
  i_remain          | "I remain"              | :office
  i_appreciate      | "I appreciate"          | :office
  i_blame           | "I blame"               | :office
  do_it             | "do it"                 | :office
  circle_back       | "circle back"           | :office
  check_calendar    | "check my calendar"     | :office
  an_agenda         | "an agenda"             | :office
  on_track          | "on track"              | :office
  at_capacity       | "at capacity"           | :office
  aligned           | "aligned"               | :office
  the_initiative    | "the initiative"        | :office
  the_optics        | "the optics"            | :office
  the_process       | "the process"           | :office
  kind_regards      | "kind regards."         | :office
  going_forward     | "going forward."        | :office

  tiger             | "Ooh, tiger,"           | :flirty
  hey_you           | "Hey you,"              | :flirty
  id_love_to        | "I'd love to"           | :flirty
  im_into           | "I'm into"              | :flirty
  wait              | "wait"                  | :flirty
  resist_you        | "resist you"            | :flirty
  keep_you_waiting  | "keep you waiting"      | :flirty
  get_you_alone     | "get you alone"         | :flirty
  dress_to_kill     | "dress to kill"         | :flirty
  a_cold_shower     | "a cold shower"         | :flirty
  blushing          | "blushing"              | :flirty
  all_yours         | "all yours"             | :flirty
  wearing_socks     | "wearing socks"         | :flirty
  your_taste        | "your taste"            | :flirty
  that_smile        | "that smile"            | :flirty
  gorgeous          | "gorgeous."             | :flirty
  you_snack         | "you absolute snack."   | :flirty
  wink_wink         | "wink wink."            | :flirty

  between_us        | "Between us,"           | :honest
  honestly          | "Honestly,"             | :honest
  i_need            | "I need"                | :honest
  i_love            | "I love"                | :honest
  i_admit           | "I admit"               | :honest
  be_there          | "be there"              | :honest
  promise_anything  | "promise anything"      | :honest
  sleep_instead     | "sleep instead"         | :honest
  this              | "this"                  | :honest
  you               | "you"                   | :honest
  okay              | "okay"                  | :honest
  being_scared      | "being scared"          | :honest
  i_mean_it         | "and I mean it."        | :honest
  i_miss_you        | "and I miss you."       | :honest

  to_be_clear       | "To be clear,"          | :firm
  look              | "Look,"                 | :firm
  i_cant            | "I can't"               | :firm
  i_wont            | "I won't"               | :firm
  im_not            | "I'm not"               | :firm
  pass              | "pass"                  | :firm
  say_no            | "say no"                | :firm
  a_night_off       | "a night off"           | :firm
  taking_questions  | "taking questions"      | :firm
  done_for_today    | "done for today"        | :firm
  none_of_it        | "none of it"            | :firm
  nothing           | "nothing"               | :firm
  just_this_once    | "just this once."       | :firm
  thats_final       | "and that's final."     | :firm
  end_of_story      | "end of story."         | :firm
}

pub Phrase is Json
