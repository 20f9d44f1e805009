// Which phrases may follow which. A sentence has four parts, and what fits depends on the kind of
// question that it answers:
//
//     opener   stem      completion     ending
//     Sorry,   I won't   let you down,  kind regards.
//
// The stem and its completion carry the meaning. The opener and the ending only set the tone.
import ./phrases { Phrase }

pub type Question = favor | invitation | check_in | opinion | reproach | ultimatum | worry | heart

// Whether this is the question that ends a week.
pub fn Question.is_the_big_one(self) -> Bool { self is :ultimatum | :worry | :heart }

// What an answer comes down to. To a reproach, `yes` owns up and `no` denies it.
pub type Gist = yes | no | dodge

pub table openers(question: Question) -> List<Phrase> {
  :favor      => [:sorry, :with_respect, :tiger, :between_us]
  :invitation => [:dont_be_mad, :with_respect, :hey_you, :between_us, :to_be_clear]
  :check_in   => [:sorry, :with_respect, :tiger, :hey_you, :to_be_clear]
  :opinion    => [:sorry, :per_my_email, :tiger, :between_us, :look]
  :reproach   => [:dont_be_mad, :per_my_email, :tiger, :honestly, :to_be_clear]
  :ultimatum  => [:sorry, :dont_be_mad, :with_respect, :tiger, :between_us, :honestly, :to_be_clear, :look]
  :worry      => [:sorry, :dont_be_mad, :with_respect, :tiger, :hey_you, :between_us, :honestly, :to_be_clear]
  :heart      => [:sorry, :dont_be_mad, :per_my_email, :tiger, :hey_you, :between_us, :honestly]
}

// Where a list has just three phrases, nothing can crowd them out. Those lists are the way back to
// a habit that's been neglected.
pub table stems(question: Question) -> List<Phrase> {
  :favor      => [:i_should, :id_hate_to, :i_will, :i_wont]
  :invitation => [:i_should, :i_will, :id_love_to, :i_need, :i_cant]
  :check_in   => [:im_probably, :i_remain, :im_not]
  :opinion    => [:i_dont_deserve, :i_appreciate, :im_into, :i_love, :im_not]
  :reproach   => [:i_apologize_for, :i_blame, :i_admit]
  :ultimatum  => [:i_should, :id_hate_to, :id_love_to, :i_wont]
  :worry      => [:im_probably, :i_dont_deserve, :i_remain, :im_not]
  :heart      => [:i_dont_deserve, :i_appreciate, :im_into, :i_need, :i_love, :i_cant]
}

// The ways to complete a stem, sorted by what the clause then means.
pub data Completions { yes: List<Phrase> = [], no: List<Phrase> = [], dodge: List<Phrase> = [] }

pub table completions(question: Question, stem: Phrase) -> Completions {
  :favor      | :i_should        => Completions { yes: [:have_offered], no: [:sleep_instead, :say_no], dodge: [:check_calendar] }
  :favor      | :id_hate_to      => Completions { yes: [:let_you_down, :keep_you_waiting, :say_no], dodge: [:promise_anything] }
  :favor      | :i_will          => Completions { yes: [:drop_everything, :do_it], no: [:pass], dodge: [:circle_back] }
  :favor      | :i_wont          => Completions { yes: [:let_you_down, :keep_you_waiting], no: [:drop_everything, :do_it], dodge: [:promise_anything] }

  :invitation | :i_should        => Completions { yes: [:dress_to_kill], no: [:sleep_instead, :say_no], dodge: [:check_calendar] }
  :invitation | :i_will          => Completions { yes: [:dress_to_kill, :be_there], no: [:be_in_the_way, :pass], dodge: [:circle_back] }
  :invitation | :id_love_to      => Completions { yes: [:get_you_alone, :be_there], no: [:pass], dodge: [:check_calendar] }
  :invitation | :i_need          => Completions { yes: [:you], no: [:a_night_off], dodge: [:an_agenda, :a_cold_shower] }
  :invitation | :i_cant          => Completions { yes: [:wait, :resist_you, :say_no], no: [:apologize_enough, :be_there] }

  :check_in   | :im_probably     => Completions { yes: [:okay], no: [:a_mess, :done_for_today], dodge: [:just_tired, :blushing] }
  :check_in   | :i_remain        => Completions { yes: [:on_track], no: [:a_mess, :at_capacity], dodge: [:all_yours] }
  :check_in   | :im_not          => Completions { yes: [:complaining], no: [:on_track], dodge: [:worth_the_worry, :wearing_socks, :taking_questions] }

  :opinion    | :i_dont_deserve  => Completions { yes: [:this], dodge: [:your_patience, :an_opinion, :you] }
  :opinion    | :i_appreciate    => Completions { yes: [:the_initiative, :your_taste], dodge: [:your_patience, :you] }
  :opinion    | :im_into         => Completions { yes: [:this], no: [:none_of_it], dodge: [:that_smile, :you] }
  :opinion    | :i_love          => Completions { yes: [:the_initiative, :your_taste, :this], no: [:none_of_it], dodge: [:whatever_you_pick] }
  :opinion    | :im_not          => Completions { yes: [:complaining], no: [:aligned], dodge: [:blushing, :taking_questions] }

  :reproach   | :i_apologize_for => Completions { yes: [:everything, :existing], no: [:nothing], dodge: [:the_optics] }
  :reproach   | :i_blame         => Completions { yes: [:myself], no: [:the_process, :you], dodge: [:that_smile] }
  :reproach   | :i_admit         => Completions { yes: [:everything, :being_scared], no: [:nothing], dodge: [:blushing] }

  :ultimatum  | :i_should        => Completions { yes: [:have_offered, :do_it], dodge: [:check_calendar] }
  :ultimatum  | :id_hate_to      => Completions { yes: [:let_you_down, :make_a_fuss, :say_no] }
  :ultimatum  | :id_love_to      => Completions { yes: [:drop_everything, :do_it], dodge: [:check_calendar] }
  :ultimatum  | :i_wont          => Completions { yes: [:let_you_down, :make_a_fuss, :keep_you_waiting, :say_no], no: [:do_it], dodge: [:promise_anything] }

  :worry      | :im_probably     => Completions { yes: [:okay], dodge: [:just_tired, :blushing] }
  :worry      | :i_dont_deserve  => Completions { dodge: [:your_patience, :this, :you] }
  :worry      | :i_remain        => Completions { yes: [:on_track, :okay], dodge: [:all_yours] }
  :worry      | :im_not          => Completions { yes: [:complaining], no: [:okay], dodge: [:worth_the_worry, :wearing_socks, :taking_questions] }

  :heart      | :i_dont_deserve  => Completions { no: [:an_opinion, :you], dodge: [:your_patience] }
  :heart      | :i_appreciate    => Completions { no: [:the_initiative], dodge: [:your_patience, :you] }
  :heart      | :im_into         => Completions { no: [:whatever_you_pick], dodge: [:that_smile, :this] }
  :heart      | :i_need          => Completions { no: [:a_night_off], dodge: [:an_agenda, :a_cold_shower] }
  :heart      | :i_love          => Completions { yes: [:you], no: [:whatever_you_pick, :the_initiative], dodge: [:your_taste, :that_smile, :this] }
  :heart      | :i_cant          => Completions { no: [:apologize_enough, :be_there, :promise_anything] }

  _           | _                => Completions {}
}

pub table endings(gist: Gist) -> List<Phrase> {
  :yes   => [:sorry_again, :kind_regards, :gorgeous, :you_snack, :i_mean_it, :just_this_once]
  :no    => [:sorry_again, :if_thats_okay, :going_forward, :wink_wink, :i_miss_you, :thats_final]
  :dodge => [:dont_hate_me, :i_mean_it, :i_miss_you, :end_of_story]
}

pub fn Completions.all(self) -> List<Phrase> { @yes + @no + @dodge }

pub fn Completions.gist_of(self, completion: Phrase) -> Gist? {
  if @yes.has(completion) { return :yes }
  if @no.has(completion) { return :no }
  if @dodge.has(completion) { return :dodge }
  none
}
