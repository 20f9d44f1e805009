import icons { Icon }
import ../game
import ../rules/phrases { Phrase }
import ../rules/sunday
import ../rules/week { Week }
import ../story/scene { Contact, Day }
import ./habit { HabitIcon, Phrases }
import ./preview { DraftPreview }

fn placeholder() -> Str {
  if game.is_answering_big_question { return "This is the one" }
  if game.question is none { "Nothing to answer" } else { "Tap a suggestion" }
}

pub view Composer(week: Week) {
  <div class="composer" tabindex="-1">
    <div class="entry">
      <p class="draft" aria-live="polite">
        if game.draft.is_empty() {
          <span class="placeholder">{placeholder()}</span>
        }
        <Phrases draft={game.draft}/>
      </p>
      <button
        class="plain round"
        aria-label="Delete the last phrase"
        disabled={game.draft.is_empty()}
        on.click={game.delete()}
      >
        <Icon name={icons.delete}/>
      </button>
      <button
        id="send"
        class="plain round send"
        aria-label="Send"
        disabled={not game.can_send}
        autofocus={game.can_send}
        on.click={game.send()}
      >
        <Icon name={icons.arrow_up}/>
      </button>
    </div>
    <div class="bar">
      if game.question is none {
        <WhatNext week={week}/>
      } else {
        <Suggestions wanted={sunday.note(week.important).phrases}/>
      }
      <DraftPreview/>
    </div>
  </div>
}

view Suggestions(wanted: [Phrase]) {
  // The key is the position, so that the focus stays on a button while its phrase changes.
  for position, phrase in game.bar key position {
    <button
      class="plain suggestion habit-{phrase.habit.name}"
      title={phrase.habit.label}
      on.click={game.tap(position)}
    >
      <HabitIcon habit={phrase.habit}/>
      <span>{phrase.words}</span>
      if wanted.has(phrase) {
        <span class="pin" role="img" aria-label="is on Sunday's note">
          <Icon name={icons.pin}/>
        </span>
      }
    </button>
  }
}

type Next = wait | answer(Contact) | sleep(until: Day) | put_down

fn what_next(today: Day) -> Next {
  if game.is_typing { return :wait }
  if game.next_waiting is some(contact) { return :answer(contact) }
  if Day.all.get(Int(today) + 1) is some(tomorrow) { :sleep(tomorrow) } else { :put_down }
}

fn go_on(next: Next) {
  match next {
    :wait => return
    :answer(contact) => game.open(contact)
    :sleep(_) => game.go_to_sleep()
    :put_down => game.show_ending(true)
  }
}

// This is one button throughout, so it can take the focus at "Send" and still have it after the
// reply.
view WhatNext(week: Week) {
  live next = what_next(week.day)

  <button id="next" class="plain next" aria-disabled={@next == :wait} on.click={go_on(@next)}>
    match @next {
      :wait => "{game.open_chat.title} is typing…"
      :answer(contact) => { "Answer {contact.title}"<Icon name={icons.arrow_right}/> }
      :sleep(until) => { <Icon name={icons.moon}/>"Sleep until {until.title}" }
      :put_down => "Put the phone down"
    }
  </button>
}
