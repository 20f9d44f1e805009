// Mom has known for months that something is wrong, and is working up to asking.
import ./scene { Recall, Scene }

pub const scenes: List<Scene> = [
  Scene {
    day: :last_week,
    question: :check_in,
    asks: ["You sounded funny on the phone. Are you all right?"],
    hoped_for: :no,
    yes: "If you say so.",
    no: "I thought not.",
    dodge: "You've been “just tired” since March.",
  },
  Scene {
    day: :monday,
    question: :check_in,
    asks: [
      "Hello, it's Mom. Aunt Carol says no phone can survive soup.",
      "Are you eating? Are you all right?",
    ],
    hoped_for: :no,
    yes: "That's what you said with the broken wrist.",
    no: "I knew it. I'm mailing you a lasagna.",
    dodge: "That isn't an answer, but I'm glad you're alive.",
  },
  Scene {
    day: :tuesday,
    question: :favor,
    recalls: [Recall { day: :monday, gist: :yes, line: "Since you're doing so well…" }],
    asks: [
      "The printer is doing the thing again. Could you come and fix it? It only took three hours last time.",
    ],
    hoped_for: :yes,
    yes: "Wonderful. I've already unplugged something.",
    no: "That's all right. You're allowed to be busy. I'll try hitting it.",
    dodge: "I'll just sit here, then. With the printer.",
  },
  Scene {
    day: :wednesday,
    question: :opinion,
    recalls: [
      Recall {
        day: :tuesday,
        gist: :yes,
        line: "Thank you for last night. The printer is now in Spanish.",
      },
      Recall { day: :tuesday, gist: :no, line: "I fixed the printer myself. It wanted paper." },
    ],
    photo: :salmon_room,
    asks: ["I've painted your old room! The color is called Assertive Salmon.", "Do you like it?"],
    hoped_for: :no,
    yes: "That's kind. I've kept your bed where it was. No reason.",
    no: "Oh thank goodness, neither do I. It's like standing inside a fish.",
    dodge: "You get that from your father.",
  },
  Scene {
    day: :thursday,
    question: :invitation,
    recalls: [
      Recall {
        day: :monday,
        gist: :no,
        line: "Did the lasagna come? The post office was difficult about it.",
      },
    ],
    asks: ["Carol is having people over tomorrow to see her new hip. Will you come?"],
    hoped_for: :yes,
    yes: "I'll tell her. Act surprised, it's a lot of hip.",
    no: "Good for you. I wish I'd thought of that.",
    dodge: "I'll tell her you're a maybe. She'll tell everyone you're in trouble.",
  },
  Scene {
    day: :friday,
    question: :opinion,
    recalls: [
      Recall {
        day: :wednesday,
        gist: :no,
        line: "I've been repainting your room, since we both hate it.",
      },
      Recall {
        day: :wednesday,
        gist: :yes,
        line: "I've been giving your room a second coat of salmon.",
      },
    ],
    photo: :lighthouse,
    asks: [
      "Look what I found. You, age six, as a lighthouse. You told everyone just how you felt in those days.",
      "Isn't it a good picture?",
    ],
    hoped_for: :yes,
    yes: "You cried because no ships came. Then you had a sandwich.",
    no: "Too late, it's on the fridge.",
    dodge: "Well, I like it. I've been looking at it all afternoon.",
  },
  Scene {
    day: :saturday,
    question: :reproach,
    recalls: [
      Recall { day: :thursday, gist: :yes, line: "You fell asleep on Carol's coats last night." },
      Recall { day: :thursday, gist: :no, line: "You were missed at the hip." },
    ],
    asks: [
      "Carol says you've looked worn out for months, and everyone knows it but me.",
      "Why don't you tell me things?",
    ],
    hoped_for: :yes,
    yes: "I'm not angry. I just like to know what to worry about.",
    no: "All right. I'll go back to guessing.",
    dodge: "You used to hide behind the curtains like this. I could always see your feet.",
  },
  Scene {
    day: :sunday,
    question: :favor,
    recalls: [
      Recall {
        day: :saturday,
        gist: :yes,
        line: "I've been thinking about what you said yesterday.",
      },
      Recall { day: :saturday, gist: :no, line: "I tried guessing. I didn't care for it." },
    ],
    asks: ["Would you do something for me? Make some tea and sit down for five minutes."],
    hoped_for: :yes,
    yes: "Good. I've got mine too.",
    no: "Stand, then. I'm going to ask anyway.",
    dodge: "I'll assume you're sitting.",
  },
  Scene {
    day: :sunday,
    question: :worry,
    asks: [
      "I've read back through your messages, all the way to March. I'm going to ask once, and I'll believe whatever you tell me.",
      "Are you okay?",
    ],
    hoped_for: :no,
    yes: "All right. I said I'd believe you, so I will.",
    no: "Oh, sweetheart. There you are. Stay put, I'm getting my keys.",
    dodge: "Well. You know where I am. I'm always just here.",
  },
]
