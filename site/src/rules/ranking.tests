test "a phrase scores three for itself and one for the rest of its habit" {
  said: List<Phrase> = [:i_cant, :i_cant, :pass, :wait]
  expect score(said, :i_cant) == 7
  expect score(said, :pass) == 5
  expect score(said, :i_wont) == 3
  expect score(said, :gorgeous) == 1
  expect score(said, :sorry) == 0
}

test "a phone that has sent nothing suggests in the factory's order" {
  expect suggestions([], :favor, []) == [:sorry, :with_respect, :tiger]
  expect suggestions([], :favor, [:sorry, :i_will]) == [:drop_everything, :do_it, :circle_back]
}

test "flirting crowds out professional language" {
  said: List<Phrase> = [:sorry, :sorry, :kind_regards]
  expect suggestions(said, :check_in, []) == [:sorry, :with_respect, :tiger]
  expect suggestions(said + [:wink_wink, :blushing], :check_in, []) == [:sorry, :tiger, :hey_you]
}

test "constant apologies make refusal hard to find" {
  said: List<Phrase> = [:i_will, :i_will, :pass]
  expect suggestions(said, :favor, [:sorry]) == [:i_will, :i_wont, :i_should]
  expect suggestions(said + [:sorry, :existing], :favor, [:sorry])
    == [:i_will, :i_should, :id_hate_to]
}

test "a grammatical draft isn't suggested if one of its phrases is crowded out" {
  expect is_suggested([], :favor, [:sorry, :i_will, :do_it])
  expect not is_suggested([], :favor, [:sorry, :i_will, :pass])
  expect is_suggested([:look, :i_will], :favor, [:sorry, :i_will, :pass])
}

test "left to itself, the phone repeats its strongest habit" {
  expect autopilot([], :favor) == [:sorry, :i_should, :have_offered, :sorry_again]
  expect autopilot([:wait], :invitation) == [:hey_you, :id_love_to, :get_you_alone, :gorgeous]
}

// This hands out the points one use at a time, and then takes the best phrase three times over.
fn slow_suggestions(said: [Phrase], candidates: [Phrase]) -> List<Phrase> {
  var points = List.filled(Phrase.all.size, 0)
  for used in said {
    for phrase in Phrase.all {
      if phrase.habit == used.habit {
        points[Int(phrase)] += if phrase == used { 3 } else { 1 }
      }
    }
  }

  var chosen = List<Phrase>()
  for _ in 0..3 {
    left = Phrase.all.filter(phrase => candidates.has(phrase) and not chosen.has(phrase))
    most = left.map(phrase => points[Int(phrase)]).max() else break
    chosen.push(left.first_where(phrase => points[Int(phrase)] == most) else break)
  }

  chosen
}

test "the bar matches a slow model along any path" (
  said: List<Phrase>,
  question: Question,
  taps: [u8; 4],
) {
  var draft = List<Phrase>()
  for tap in taps {
    bar = suggestions(said, question, draft)
    expect bar == slow_suggestions(said, continuations(question, draft))
    expect Set.of(bar).size == 3
    draft.push(bar[tap % 3])
  }

  expect sentence.understand(question, draft) is not none
}
