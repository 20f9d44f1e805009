// The first screen, where the player chooses whom Sunday is for.
import icons { Icon }
import ../game
import ../rules/sunday
import ../saving
import ../story/scene { Contact }
import ./habit { Phrases }
import ./portrait { Portrait }

// Why Sunday's sentence matters.
table stakes(contact: Contact) -> Str {
  :boss       => "He has his eye on your weekends, and you have never once refused him."
  :mom        => "You've been “just tired” since March. She's working up to asking."
  :sweetheart => "It's been two months, and there's talk of a job a long way off."
}

pub view Welcome() {
  <main class="welcome">
    <header>
      <div>
        <h1>
          <span class="habit-sorry">"Suggested"</span>" "
          <span class="habit-flirty">"Replies"</span>" "
          <span class="habit-honest">"Only"</span>
        </h1>
        <p class="lead">
          "You dropped your phone in the soup. The keyboard is dead, and all that's left is the bar of three suggestions."
        </p>
        <p>
          "It suggests what you've said most, to anyone. Flirt enough, and you'll be flirting with your boss. Keep apologizing, and “no” disappears. You have six days of small talk in which to teach it one sentence that matters."
        </p>
      </div>
      <Soup/>
    </header>
    <h2>"What do you need to say on Sunday?"</h2>
    <div class="choices">
      for contact in Contact.all { <Choice contact={contact}/> }
    </div>
  </main>
}

view Choice(contact: Contact) {
  is_told = saving.told.has(contact)

  <article class="choice sticky">
    <div class="whom">
      <Portrait contact={contact} mood={if is_told { :warm } else { :steady }}/>
      <h3>{contact.title}" "<small>{contact.role}</small></h3>
      if is_told {
        <span class="told"><Icon name={icons.check}/>"Said it"</span>
      }
    </div>
    <p class="line"><Phrases draft={sunday.note(contact).phrases}/></p>
    <p class="stakes">{stakes(contact)}</p>
    <button class="plain" on.click={game.play_for(contact)}>
      "Play for {contact.title}"<Icon name={icons.arrow_right}/>
    </button>
  </article>
}

view Soup() {
  <svg
    class="soup"
    viewBox="0 0 300 270"
    role="img"
    aria-label="A phone, sinking in a bowl of tomato soup"
  >
    <ellipse cx="150" cy="254" rx="112" ry="11" fill="#3a1a09" opacity="0.16"/>
    <path d="M18 150c0 56 44 88 86 96v8h92v-8c42-8 86-40 86-96z" fill="#fffaf1"/>
    <path
      d="M31 195c54 38 184 38 238 0"
      fill="none"
      stroke="#8db8ff"
      stroke-width="7"
      stroke-dasharray="0 16"
      stroke-linecap="round"
    />
    <ellipse cx="150" cy="150" rx="132" ry="38" fill="#efe2cc"/>
    <ellipse cx="150" cy="153" rx="120" ry="31" fill="#d9482b"/>
    <ellipse
      class="ripple"
      cx="148"
      cy="158"
      rx="74"
      ry="15"
      fill="none"
      stroke="#f47a52"
      stroke-width="2.5"
    />
    <svg x="60" width="200" height="160" viewBox="60 0 200 160">
      <g class="sinking">
        <g transform="rotate(12 150 150)">
          <rect
            x="100"
            y="18"
            width="100"
            height="190"
            rx="17"
            fill="#17151c"
            stroke="#4a4552"
            stroke-width="2"
          />
          <rect x="109" y="36" width="58" height="17" rx="8" fill="#3b3648"/>
          <rect x="133" y="59" width="58" height="17" rx="8" fill="#f7f1e6"/>
          <rect x="109" y="82" width="42" height="17" rx="8" fill="#3b3648"/>
          <rect x="107" y="112" width="27" height="19" rx="5" fill="#8db8ff"/>
          <rect x="136.5" y="112" width="27" height="19" rx="5" fill="#ff9ad5"/>
          <rect x="166" y="112" width="27" height="19" rx="5" fill="#ffd25e"/>
          <path
            d="M199 40l-17 14 4 30-14 16M182 54l-10-24M186 84l13 8"
            fill="none"
            stroke="#fff"
            opacity="0.5"
          />
        </g>
      </g>
    </svg>
    <path d="M88 157q14-7 30-2t32 0 32 1 28 1q-8 12-62 12t-60-12z" fill="#d9482b"/>
    <g fill="#3f8f4f">
      <path d="M56 152q12-12 24-2-12 10-24 2z"/>
      <path d="M222 160q10-13 23-6-9 12-23 6z"/>
    </g>
    <path
      class="steam"
      d="M62 112c-14-18 14-28 0-50M244 110c-14-18 14-28 0-50"
      fill="none"
      stroke="#c9b597"
      stroke-width="4"
      stroke-linecap="round"
    />
  </svg>
}
