// What the soup and the floor did to the phone. None of it can be used.
import ./keys

const key_rows: List<Text> = ["QWERTYUIOP", "ASDFGHJKL", "ZXCVBNM"]
const lost_keys = "RTGHJVBN"

pub view DeadKeyboard() {
  <svg
    class="keyboard"
    viewBox="0 0 370 100"
    preserveAspectRatio="xMidYMin slice"
    role="img"
    aria-label="The keyboard is dead"
    on.pointerdown={keys.mourn_keyboard()}
  >
    for row, letters in key_rows key row {
      for column, letter in letters.bytes key column {
        x = 187 - letters.size * 18 + column * 36
        <g class="key" class.lost={lost_keys.has(letter)} transform="translate({x} {4 + row * 30})">
          <rect width="32" height="26" rx="5"/>
          <text x="16" y="18">"{Char(letter)}"</text>
        </g>
      }
    }
    <path class="blot" d="M150 100c-22-12 8-26-6-42s4-40 30-34 30-16 54-6 8 26 30 34 24 30 8 48z"/>
    <g class="dead-pixels">
      <rect x="171" width="1.5" height="100" fill="#ff4fd8"/>
      <rect x="226" width="1" height="100" fill="#46ffb0"/>
      <rect x="230" width="2.5" height="100" fill="#4f7bff"/>
    </g>
    <path
      class="crack"
      d="M208 62l-38-14-31 5-52-27-41 2L0 11M208 62l-19-29 4-33M208 62l31-27 22-4 19-31M208 62l52 3 38-17 72 9M208 62l29 21 7 17M208 62l-27 24-48 14M208 62l-61 12-52-5-70 31M189 33l24 7 26-5-2 29v19l-33-2-23 5-6-17-5-21zM139 53l8 21M261 31l-1 34"
    />
  </svg>
}

// These stay near the edges, where they don't get in the way of reading.
pub view Cracks() {
  <svg class="cracks" viewBox="0 0 370 760" preserveAspectRatio="none" aria-hidden="true">
    <path
      class="crack"
      d="M370 150l-24 31 6 47-17 38 11 64-9 41 33 62M346 181l-31-9-22-34M335 266l-26 19M352 228l18 9"
    />
    <path class="crack" d="M0 470l9 42-5 53 6 61-10 70M9 512l14 9"/>
  </svg>
}
