// The shape of the story: who writes, on which day, and what they say back.
import json { Json }
import ../rules/grammar { Gist, Question }

pub table Contact | title: Str | role: Str {
  boss            | "Gordon"   | "your boss"
  mom             | "Mom"      | "your mother"
  sweetheart      | "Jules"    | "your new sweetheart"
}

pub Contact is Json

// The phone broke on Sunday night. Last week's messages were typed, but they count too.
pub table Day | title: Str {
  last_week   | "Last week"
  monday      | "Monday"
  tuesday     | "Tuesday"
  wednesday   | "Wednesday"
  thursday    | "Thursday"
  friday      | "Friday"
  saturday    | "Saturday"
  sunday      | "Sunday"
}

pub table Photo | description: Str {
  octopus       | "An orange octopus, waving"
  mug           | "A mug that says WE STICK AROUND, crookedly"
  salmon_room   | "A very pink bedroom, and part of a thumb"
  lighthouse    | "A cross child in a cardboard lighthouse"
  house         | "A small yellow house by a gray sea"
}

// A line that comes before a scene, if the contact got this answer on an earlier day.
pub data Recall { day: Day, gist: Gist, line: Text }

// One question, and the contact's reply to each way of answering it.
pub data Scene {
  day: Day,
  question: Question,
  recalls: List<Recall> = [],
  photo: Photo? = none,
  asks: List<Text>,
  hoped_for: Gist,
  yes: Text,
  no: Text,
  dodge: Text,
}

pub fn Scene.reply(self, gist: Gist) -> Str {
  match gist {
    :yes => @yes
    :no => @no
    :dodge => @dodge
  }
}
