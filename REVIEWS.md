# Reviews

## 2027-01-08, at c4adeea

"Drift" means taking the first suggestion at every tap, and answering Gordon, then Mom, then Jules.

### What was tried

The built page was played in Chromium by mouse, touch and keys, beside a model written for this review:
26 weeks and 560 messages, 64 of them reused, with reloads and going back. The bar, the note, the
warmths, the previews and their warnings, the replies, the reusable messages, the save, the stars and
the mornings all matched.

Also tried: double taps on a message and on the ways to go back, held keys, keys in menus and dialogs,
two tabs, the browser's Back, a killed browser, full and blocked storage, damaged saves, a save of
200,000 moves, dark mode, and windows from 280 to 1366 pixels wide. No screen reader was tried, and no
other browser.

### Bugs, worst first

None is in the rules themselves.

1. **A browser that's killed loses the last minute's messages, without a word.**
   - Input: in a new profile, play for Mom and drift to Thursday morning, which is nine messages in
     about 50 seconds. Wait five seconds, kill the browser with SIGKILL, as a crash or a force quit
     would, and open the page again.
   - Right: Thursday morning. README.md says that the week is saved in the browser, and it said that
     "nothing but going back or giving up loses a message of an unfinished week".
   - Seen, in both of two tries: Monday, with only the first message sent, and no notice. After an
     ordinary quit, all nine were there.

2. **A morning can open on an old part of the chat, with its question out of sight.**
   - Input: at 1280 by 800, play for Mom, and drift until Friday's three are answered. Open Gordon's
     chat, scroll up 300 pixels to reread Thursday, and press "Sleep until Saturday".
   - Right: the chat shows Saturday's question, about peeling the labels, since that's what the bar
     answers. A chat that's opened by its tab starts at its end.
   - Seen: the chat still shows Thursday, where the only question is "Are you okay?", above the
     suggestions for Saturday's favor. The new question has to be scrolled to.
   - Going back does it too. On Saturday morning, tap Monday's message to Gordon, and then go back to
     Friday morning. The chat shows Tuesday's slogan, while the bar answers Friday's reproach.

3. **One kind of unreadable save closes the open week.** It takes an edited or damaged save.
   - Input: play for Mom, and drift to Wednesday. From another tab, remove `important` from the
     `diary` in local storage, or set it to null, and leave the moves.
   - Right: the week stays, with the notice, and its next move replaces the save. README.md says that
     such a save "counts as unreadable", and that this is what happens if the save becomes unreadable
     while a week is open. It does happen if the save becomes `{oops`.
   - Seen: the week goes, and the first screen shows with the notice, so it can't be played on. The
     model in views/notices.tests expects this, so it and README.md disagree.

### For the owner to decide

- **Most earlier messages can't be reused,** though the ticket asks for any. On Saturday morning of a
  drifted week, two of the six to Gordon can. README.md has this as its open question.
- **On a small phone, the preview hides the end of the draft and most of Delete, and taps go through
  it.** At 320 by 568, drift for Jules to Saturday's second message, and tap four first suggestions.
  The ending is hidden, and a tap on the right of the preview's first line deletes it. At 280 wide, the
  phone's edge also cuts through the last line of that preview's warning.
- **The note stops saying that the week is lost just as the big question comes.** Drift for Mom. On
  Sunday morning it says "There's no way left to say it", and one message later, "Get as close as you
  can."
- **One unknown phrase makes the whole save unreadable,** where a move that breaks a rule only cuts it
  short. The "Said it" marks go with it, so renaming a phrase would cost them to whoever had sent it.
- **If two tabs send at the same instant, one message is lost with no notice.** A script did that ten
  times in ten. A person could hardly do it.

## 2027-01-08, a second review, at c5c2879

The code hasn't changed since the review above, so its findings stand, and weren't tried again.

### What was tried

All of this was on the built page in Chromium, and was right except as listed below.

- The phrasebook: all 91 rows against a model, its pages, searches with curly apostrophes and
  punctuation, and Enter and Backspace at each of its tab stops, with a whole draft behind it.
- A word-for-word win for each contact, with its three chats, its ending and "Copy my week" read through.
- Browser fonts of 16 to 32 pixels, a phone on its side, forced colors, a chat's accessibility tree,
  shifted digits and the number pad, and a script that loads slowly.
- Fast taps on the bar and on Delete. Double taps on "Play for", "Sleep", "Put the phone down" and "Live
  another week", at eight sizes.
- Clearing the site's data in midweek, freezing a tab with a question open, and going back from the
  ending straight after the last message.
- 5,600 random steps of keys, clicks and resizing, which made 50 moves. The bar always matched the model,
  no move was lost without asking, and the console stayed empty.

No screen reader was tried, and no other browser.

### Bugs, worst first

There's one, and it isn't in the rules.

1. **With a large browser font, the phone's edge can hide the preview's warning while Send is in view.**
   - Input: set the browser's font size to 24 pixels ("Very large"), in a window of 1366 by 650. Drift
     for Jules through Saturday's message to Gordon. Draft to Mom "Per my last email, I apologize for
     everything, sorry again.", and scroll the page down 100 pixels.
   - Right: "After this, there'd be no way left to say it." can be read. README.md says that the
     preview is "in view whenever Send is".
   - Seen: the preview ends at "Cold or Wary.", with no sign of a warning, and Send can be pressed.
     Before the scroll, only the top half of the warning's first line shows.
   - The same steps hide it with a font of 20 pixels at 360 by 740. With 24 pixels at 390 by 664, and
     the page scrolled down 300, Sunday's "This doesn't say it." is cut off too, in a week drifted for
     Mom. With the usual 16 pixels, the warning fitted in all of these windows.

### For the owner to decide

- **Drifting leaves an everyday refusal as easy to find as it was on Monday,** though SPEC.md says that
  "constant apologies make refusal hard to find". Play for Gordon. Of the 81 answers to his Monday favor,
  9 are a no. Drift to Saturday, which takes Apologetic from 6 to 62, and it's still 9. Jules's
  invitations have 27 on both Monday and Friday, and the note's "I won't" is 2 points short at each of
  those times. Some refusals begin with an Apologetic stem, as "I should sleep instead" does. The test
  of that rule shows only that "I won't" can be crowded out, from a made-up history.
- **A week that's already lost is still told to practice, and the warning then blames the draft.**
  README.md says that a week can be lost before the note can tell. Drift for Mom through Saturday's
  message to Gordon. The note says "Practice these", but all 81 drafts to Mom and all 81 to Jules say
  "After this, there'd be no way left to say it." A player may hunt for a safe one that isn't there.
- **Nothing tells a screen reader who sent a line.** In the accessibility tree, the contact's lines and
  the player's are the same unnamed paragraphs. Only a reusable message differs, by its button.
- **The morning's lock screen hides the bar for about a second, and taps go through it.** Drift for Mom
  through Monday, and tap "Sleep until Tuesday" twice, 0.7 seconds apart. The day begins with "Per my
  last email," in the draft, which the player never saw offered. Delete takes it off.
- **After a lost week, the note says "It's been said, one way or another."** Drift for Mom to the end.
  The ending says "That's not what you meant.", and the note also still offers "Stuck?".
