// What became of each person, once the keyboard was mended.
import ./scene { Contact }

// For the contact who had Sunday's conversation.
pub table after_sunday(contact: Contact, was_said: Bool, is_strained: Bool) -> Str {
  :boss       | true  | false => "You spend the afternoon in a park, doing nothing, badly at first. On Monday there's a mug on your desk, and Gordon has started asking before he assumes."
  :boss       | true  | true  => "Your weekends are your own. After the week you've given Gordon, your weekdays may soon be too. You update your résumé in the park, and find that you don't mind."
  :boss       | false | false => "The lanyard is surprisingly heavy. Gordon tells everyone that you're his rock, and every Saturday, like a rock, there you are."
  :boss       | false | true  => "You are now Weekend Lead, and also under review. The review is held on weekends."
  :mom        | true  | false => "She's there in forty minutes, with a lasagna. You talk until it's dark. Nothing is fixed yet, but now there are two of you who know."
  :mom        | true  | true  => "She comes at once. She says that it explains a very strange week of messages, and reads several aloud. You laugh, and then the other thing, and she stays."
  :mom        | false | false => "She sends a picture of the cat, and you send nothing back, because there's no suggestion for it. She'll ask again at Thanksgiving. She keeps the bed made."
  :mom        | false | true  => "She tells Carol that you're doing very well, apparently. Then she sits for a while in your old room, with her phone face up."
  :sweetheart | true  | false => "You run to the bench. Jules takes the job, and you both look up flights. Kevin returns your affection by unscrewing something important."
  :sweetheart | true  | true  => "Jules loves you too, and would like to know why the rest of the week read like a hostage note. You explain on the bench. Halifax gets a maybe."
  :sweetheart | false | false => "Jules takes the job. There are postcards, funny ones, and then fewer. In June you get a new phone, and the first thing that you type on it is three words long."
  :sweetheart | false | true  => "Jules says yes to Halifax before the bench has gone cold. You still visit Kevin. He looks at you as if he's read the whole thread."
}

// For the other two.
pub table after_week(contact: Contact, is_strained: Bool) -> Str {
  :boss       | false => "Gordon describes you in a meeting as “one of ours”."
  :boss       | true  => "Gordon has booked a room for Monday. Denise from HR is bringing a folder."
  :mom        | false => "Mom has printed out your messages. It took three hours."
  :mom        | true  => "Mom has asked Carol whether a child can be hacked."
  :sweetheart | false => "Jules has asked Halifax for another week to think."
  :sweetheart | true  => "Jules has started packing, and labels the boxes with care."
}
