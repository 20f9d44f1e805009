import widgets/shortcuts
import ../rules/phrases { Habit }
import ../rules/ranking { points_per_use }
import ./habit { HabitTag }
import ./keys

pub view Help() {
  <div class="help">
    <h3>"Answer everyone, every day"</h3>
    <p>
      "A message is four taps. Answer the three chats in any order, and then sleep. You can delete a phrase and try another way, since the phone only learns from what you send."
    </p>
    <h3>"Read it back before you send"</h3>
    <p>
      "Once a message is whole, the phone says how it will be taken, and what its opener and its ending will do to that person's warmth. What they hope to hear is for you to work out, so a yes or a no shows two results."
    </p>
    <p>
      "The note shows where each line would stand, with a rising arrow for a gain and a falling one for a loss. For Sunday's big question, the phone tells you instead whether your answer says it."
    </p>
    <h3>"Say it again"</h3>
    <p>
      "Tap one of your earlier messages to put it in the draft, in place of whatever is there. Nothing is sent until you send it. From the keyboard, move to the message and press Enter or Space."
    </p>
    <p>
      "The phone can still send only its suggestions. So this works for a message that fits the question, and has no phrase that's been crowded out. Those messages have a pair of arrows beside them."
    </p>
    <h3>"Everything you send becomes a habit"</h3>
    <p class="row">
      for habit in Habit.all { <HabitTag habit={habit}/> }
    </p>
    <p>
      "Sending a phrase gives it {points_per_use} points, and gives 1 point to every other phrase of its habit, in all three chats. Of the phrases that could come next, the three with the most points are suggested. A tie goes to the habit that's first above."
    </p>
    <h3>"Why they feel that way"</h3>
    <p>
      "A mood comes from a warmth, which is shown beside it in “Who's on the other end”. The answer that someone hoped for adds 1, a dodge takes 1 away, and the opener and the ending each count for or against you. Open a contact there to see what every message added."
    </p>
    <h3>"Practice for Sunday"</h3>
    <p>
      "Sunday ends with one big question, and the note has your answer. Its middle two phrases carry the meaning. You can practice a phrase without meaning it: “I won't let you down” teaches the phone “I won't”."
    </p>
    <p>
      "The note says if there's no way left, but only from Saturday's second message on. From then, the phone also warns you before a message that would leave none. A week can be lost before the note can tell, and “Go back” returns to any morning."
    </p>
    <p>
      "There's a star for getting the meaning across, one for saying it word for word, and one for leaving nobody wary or cold."
    </p>
    <h3>"Look back from the ending"</h3>
    <p>
      "The ending shows how the note and the three warmths stood on each morning, so that you can see where a week went wrong. You can go back to any of those mornings, and play on from there."
    </p>
    <h3>"Keys"</h3>
    <shortcuts.Sheet commands={keys.commands}/>
    <p>"Once a sentence is whole, Enter sends it."</p>
  </div>
}
