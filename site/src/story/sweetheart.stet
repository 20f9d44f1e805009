// Jules looks after an octopus at the aquarium, and is about to be offered a job a long way off.
import ./scene { Recall, Scene }

pub const scenes: List<Scene> = [
  Scene {
    day: :last_week,
    question: :invitation,
    asks: ["dinner sunday? i know a place that serves a dangerous amount of soup"],
    hoped_for: :yes,
    yes: "it's a date. keep your phone away from the bowl",
    no: "another time",
    dodge: "think it over",
  },
  Scene {
    day: :monday,
    question: :invitation,
    photo: :octopus,
    asks: [
      "i still feel bad about the soup",
      "come to the aquarium after closing? kevin the octopus wants to meet you",
    ],
    hoped_for: :yes,
    yes: "side door, 8pm. don't wear anything he can unscrew",
    no: "fair! kevin is devastated in all three hearts",
    dodge: "i'll tell kevin it's complicated",
  },
  Scene {
    day: :tuesday,
    question: :check_in,
    recalls: [
      Recall { day: :monday, gist: :yes, line: "kevin liked you. he's keeping your watch" },
      Recall { day: :monday, gist: :no, line: "kevin has forgiven you. it took one shrimp" },
    ],
    asks: ["two months today, not that i'm counting. are you doing ok?"],
    hoped_for: :yes,
    yes: "good. me too. suspiciously good",
    no: "thanks for telling me. i'm great with sad animals, it's most of my job",
    dodge: "mysterious. i'll allow it",
  },
  Scene {
    day: :wednesday,
    question: :favor,
    recalls: [
      Recall {
        day: :tuesday,
        gist: :no,
        line: "i know it's a rough week, so you're allowed to say no",
      },
    ],
    asks: ["i have an interview tomorrow. could you run practice questions with me tonight?"],
    hoped_for: :yes,
    yes: "lifesaver. it's nothing, just a job thing. a far away job thing",
    no: "no worries, kevin can do it. he's a tough room",
    dodge: "ok! i'll practice on the eels",
  },
  Scene {
    day: :thursday,
    question: :reproach,
    recalls: [
      Recall {
        day: :wednesday,
        gist: :yes,
        line: "it went well. they asked your exact question about eels",
      },
      Recall { day: :wednesday, gist: :no, line: "it went well, no thanks to kevin" },
    ],
    asks: [
      "so i left a voicemail saying the job's in halifax, and you went quiet for six hours",
      "what happened there?",
    ],
    hoped_for: :yes,
    yes: "ok. thank you. i went quiet too, i just did it next to a tank",
    no: "ok. maybe i read too much into it",
    dodge: "that's a very well built non-answer",
  },
  Scene {
    day: :friday,
    question: :invitation,
    asks: [
      "they offered me the job. i don't want to think about it",
      "come get noodles and not think about it with me?",
    ],
    hoped_for: :yes,
    yes: "good. dry noodles. you're not allowed near broth",
    no: "ok. i'll think about it by myself then",
    dodge: "i'll ask for a table for one and a half",
  },
  Scene {
    day: :saturday,
    question: :opinion,
    recalls: [
      Recall {
        day: :friday,
        gist: :yes,
        line: "thanks for last night. best not-thinking i've ever done",
      },
      Recall { day: :friday, gist: :no, line: "i thought about it by myself. do not recommend" },
    ],
    photo: :house,
    asks: ["this is the place they'd give me. sea view. 1,200 miles away", "do you like it?"],
    hoped_for: :no,
    yes: "oh. yeah. it's nice, isn't it",
    no: "me neither. it has a terrible lack of you",
    dodge: "i was sort of hoping you'd hate it",
  },
  Scene {
    day: :sunday,
    question: :check_in,
    recalls: [
      Recall {
        day: :saturday,
        gist: :no,
        line: "i keep rereading the part where you hated the house",
      },
      Recall {
        day: :saturday,
        gist: :yes,
        line: "i keep rereading the part where you liked the house",
      },
    ],
    asks: [
      "i'm on the bench outside the aquarium. halifax needs an answer tonight",
      "are you doing ok?",
    ],
    hoped_for: :no,
    yes: "good. one of us should be",
    no: "me neither. weirdly that helps",
    dodge: "ok. i'm going to ask a harder one now",
  },
  Scene {
    day: :sunday,
    question: :heart,
    asks: [
      "i'm not asking you to decide for me. i'd just like to have all the facts",
      "is there anything you want to tell me?",
    ],
    hoped_for: :yes,
    yes: "oh. oh good. i love you too. i've been practicing on the octopus",
    no: "ok. that's clear, at least. thank you for being clear",
    dodge: "that's sweet. it's not quite what i was waiting for, but it's sweet",
  },
]
