// What the draft would do, in the place of the suggestions once there are no more to tap.
import ../game
import ../rules/preview { Preview }
import ../rules/sunday { Verdict }
import ./wording { meaning, number, points_short, signed }

table ruling(verdict: Verdict) -> Str {
  :word_for_word  => "This says it word for word."
  :in_other_words => "This says it, more or less."
  :unsaid         => "This doesn't say it."
}

// The status is always there, since a screen reader may miss one that arrives with its words.
pub view DraftPreview() {
  <div class="preview-track" role="status">
    if game.draft_preview is some(shown) { <Card shown={shown}/> }
  </div>
}

view Card(shown: Preview) {
  article = if shown.question == :reproach and shown.gist == :yes { "" } else { "a " }
  prospect = shown.prospect
  afterward = prospect.afterward.map(number).join(" or ")
  moods = prospect.moods().map(mood => mood.label).join(" or ")

  <div class="preview">
    <p class="meaning">
      "{shown.to.title} will take this as {article}{meaning(shown.question, shown.gist)}."
    </p>
    <p>"Opener {signed(prospect.tone.opener)}, ending {signed(prospect.tone.ending)}."</p>
    <p>"Warmth from {number(prospect.now)} to {afterward}, " <b>{moods}</b> "."</p>
    if shown.has_warning {
      <p class="last-chance">"After this, there'd be no way left to say it."</p>
    }
    if shown.verdict is some(verdict) {
      <p class="verdict" class.unsaid={verdict == :unsaid}>{ruling(verdict)}</p>
    }

    // The note draws these, but doesn't announce them.
    for shift in shown.shifts key shift.phrase {
      <div class="sr-only">
        "“{shift.phrase.words}” would go from {points_short(shift.now)} to {points_short(shift.afterward)}."
      </div>
    }
  </div>
}
