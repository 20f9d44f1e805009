// What the draft would do, in the place of the suggestions once there are no more to tap.
import ../game
import ../rules/preview { Preview }
import ./wording { meaning, number, signed }

// The status is always there, since a screen reader may miss one that arrives with its words.
pub view DraftPreview() {
  <div class="preview-track" role="status">
    if game.draft_preview is some(shown) { <Card shown={shown}/> }
  </div>
}

view Card(shown: Preview) {
  article = if shown.question == :reproach and shown.gist == :yes { "" } else { "a " }
  warmth = shown.warmth
  afterward = warmth.afterward.map(number).join(" or ")
  moods = warmth.moods().map(mood => mood.label).join(" or ")

  <div class="preview">
    <p class="meaning">
      "{shown.to.title} will take this as {article}{meaning(shown.question, shown.gist)}."
    </p>
    <p>"Opener {signed(warmth.tone.opener)}, ending {signed(warmth.tone.ending)}."</p>
    <p>"Warmth from {number(warmth.now)} to {afterward}, " <b>{moods}</b> "."</p>
  </div>
}
