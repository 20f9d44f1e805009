// Gordon runs Pembrook Labels, and has noticed that you never say no.
import ./scene { Recall, Scene }

pub const scenes: List<Scene> = [
  Scene {
    day: :last_week,
    question: :favor,
    asks: ["Tiny thing. Can you redo the whole Q3 deck by 7am?"],
    hoped_for: :yes,
    yes: "Knew I could count on you.",
    no: "I see.",
    dodge: "7am, then.",
  },
  Scene {
    day: :monday,
    question: :favor,
    asks: [
      "Morning. Priya has quit, somehow.",
      "Can you take over her accounts? There are only eleven.",
    ],
    hoped_for: :yes,
    yes: "Superb. It's actually fourteen.",
    no: "Huh. I didn't know you could do that. I'll ask Colin.",
    dodge: "I'll put you down as a maybe, which is how I spell yes.",
  },
  Scene {
    day: :tuesday,
    question: :opinion,
    recalls: [
      Recall {
        day: :monday,
        gist: :yes,
        line: "Priya's clients say you sound tired. Work on that.",
      },
      Recall { day: :monday, gist: :no, line: "Colin took the accounts. He's lying down now." },
    ],
    photo: :mug,
    asks: ["New slogan. Wrote it myself. “Pembrook Labels: We Stick Around.”", "Like it?"],
    hoped_for: :yes,
    yes: "Good, because I've ordered 400 mugs.",
    no: "Bold of you. Unrelated, do you know anyone who needs 400 mugs?",
    dodge: "My wife also changed the subject.",
  },
  Scene {
    day: :wednesday,
    question: :invitation,
    recalls: [
      Recall {
        day: :tuesday,
        gist: :yes,
        line: "Left a mug on your desk, since you're a fan. Six, actually.",
      },
      Recall {
        day: :tuesday,
        gist: :no,
        line: "Been thinking about your slogan feedback. Mostly at night.",
      },
    ],
    asks: ["Team karaoke tomorrow. Optional, in the sense that I'll be taking attendance. You in?"],
    hoped_for: :yes,
    yes: "Great. You and I are doing Islands in the Stream.",
    no: "Noted. I'll sing both halves of the duet.",
    dodge: "I've booked you a microphone regardless.",
  },
  Scene {
    day: :thursday,
    question: :check_in,
    recalls: [
      Recall {
        day: :monday,
        gist: :yes,
        line: "Those fourteen accounts kept you here until midnight, I see.",
      },
    ],
    asks: ["HR says I have to ask everybody this once a year.", "Are you okay?"],
    hoped_for: :yes,
    yes: "Box checked. See you next year.",
    no: "Oh. There isn't a box for that. Have a mug.",
    dodge: "I'm going to go ahead and check the box.",
  },
  Scene {
    day: :friday,
    question: :reproach,
    recalls: [
      Recall {
        day: :wednesday,
        gist: :yes,
        line: "You were flat in the second chorus, by the way.",
      },
      Recall {
        day: :wednesday,
        gist: :no,
        line: "Karaoke went well without you. I have no voice.",
      },
    ],
    asks: ["We have shipped 9,000 jars labeled RASPBERRY HAM.", "Anything you'd like to say?"],
    hoped_for: :yes,
    yes: "Good of you to own it. Especially as I'm the one who typed it.",
    no: "Fine. I checked, and it was me. We won't speak of this.",
    dodge: "I'll write “unclear” on the incident form.",
  },
  Scene {
    day: :saturday,
    question: :favor,
    recalls: [
      Recall { day: :friday, gist: :yes, line: "Since you've taken responsibility for the ham…" },
      Recall { day: :friday, gist: :no, line: "I know we agreed the ham was my fault, but…" },
    ],
    asks: ["Could you pop in today and peel 9,000 labels off 9,000 jars?"],
    hoped_for: :yes,
    yes: "That's the spirit. On a Saturday, too. It gives me an idea.",
    no: "Right. I'll do it myself. It's quite peaceful here, with the ham.",
    dodge: "I've left the lights on for you, just in case.",
  },
  Scene {
    day: :sunday,
    question: :check_in,
    recalls: [
      Recall {
        day: :thursday,
        gist: :no,
        line: "I know you mentioned struggling. I did give you a mug.",
      },
      Recall {
        day: :thursday,
        gist: :yes,
        line: "I have it in writing from Thursday that you're fine.",
      },
    ],
    asks: ["Sorry to text on a Sunday. Actually I'm not, it's relevant.", "Are you holding up?"],
    hoped_for: :yes,
    yes: "Excellent. Hold that thought.",
    no: "Nothing that more responsibility won't fix.",
    dodge: "I'll take that as “thriving”.",
  },
  Scene {
    day: :sunday,
    question: :ultimatum,
    asks: [
      "I'm making you Weekend Lead. Every Saturday and Sunday, from now on. Same pay, but there's a lanyard.",
      "You'll do it, won't you?",
    ],
    hoped_for: :yes,
    yes: "Knew I could count on you. See you in twenty minutes.",
    no: "Well. Nineteen years, and you're the first to turn down a lanyard. All right. Go and have your Sunday.",
    dodge: "I'm not hearing a no. I've laminated the lanyard.",
  },
]
