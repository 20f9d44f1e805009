import ../story/mood { Mood }
import ../story/scene { Contact }

// How far the middle of the mouth dips, and how far the inner ends of the eyebrows do.
table expression(mood: Mood) -> (Int, Int) {
  :cold   => (-5, 2)
  :wary   => (-1, -2)
  :steady => (3, 0)
  :warm   => (8, -1)
}

pub view Portrait(contact: Contact, mood: Mood, ...svg) {
  (smile, frown) = expression(mood)
  <svg class="portrait" viewBox="0 0 64 64" aria-hidden="true" ...>
    match contact {
      :boss => <Gordon/>
      :mom => <Mom/>
      :sweetheart => <Jules/>
    }
    if mood == :warm {
      <g fill="#ff6b6b" opacity="0.4">
        <circle cx="22" cy="37" r="3"/><circle cx="42" cy="37" r="3"/>
      </g>
    }
    <g fill="#2b2024"><circle cx="26" cy="31" r="1.7"/><circle cx="38" cy="31" r="1.7"/></g>
    <g fill="none" stroke="#2b2024" stroke-width="1.6" stroke-linecap="round">
      <path d="M22.5 25l6 {frown}M41.5 25l-6 {frown}"/>
      <path class="mouth" d="M27 41q5 {smile} 10 0"/>
    </g>
  </svg>
}

view Gordon() {
  <rect width="64" height="64" fill="#a9cfc4"/>
  <path d="M8 64c2-12 12-15 24-15s22 3 24 15z" fill="#f7f4ee"/>
  <path d="M29 50h6l-1 4 2 10h-8l2-10z" fill="#b5372a"/>
  <rect x="13" y="21" width="38" height="14" rx="6" fill="#6f6259"/>
  <rect x="16" y="11" width="32" height="39" rx="15" fill="#f2c3a0"/>
  <path d="M21 16q11-6 22 0M23 19q9-4 18 0" fill="none" stroke="#6f6259" stroke-linecap="round"/>
  <path d="M24 39q2-5 8-3.5 6-1.5 8 3.5-4-1-8-1t-8 1z" fill="#6f6259"/>
}

view Mom() {
  <rect width="64" height="64" fill="#f4d488"/>
  <path d="M8 64c2-12 12-15 24-15s22 3 24 15z" fill="#7d5ba6"/>
  <g fill="#e4e1e6">
    <circle cx="32" cy="9" r="7"/>
    <ellipse cx="32" cy="27" rx="20" ry="17"/>
  </g>
  <ellipse cx="32" cy="33" rx="15" ry="17" fill="#dba37c"/>
  <path d="M16 29q2-17 16-15 14-2 16 15-6-11-16-11t-16 11z" fill="#e4e1e6"/>
  <g fill="none" stroke="#b5372a" stroke-width="1.3">
    <circle cx="26" cy="31.5" r="4.6"/>
    <circle cx="38" cy="31.5" r="4.6"/>
    <path d="M30.5 31h3"/>
  </g>
  <g fill="#fff"><circle cx="17" cy="39" r="1.8"/><circle cx="47" cy="39" r="1.8"/></g>
}

view Jules() {
  <rect width="64" height="64" fill="#f7b8d2"/>
  <path d="M8 64c2-12 12-15 24-15s22 3 24 15z" fill="#27607a"/>
  <g fill="#35232a">
    <circle cx="17" cy="27" r="7"/>
    <circle cx="47" cy="27" r="7"/>
    <circle cx="17" cy="37" r="5"/>
    <circle cx="47" cy="37" r="5"/>
  </g>
  <ellipse cx="32" cy="33" rx="15" ry="17" fill="#bd8259"/>
  <path d="M16 20c0-19 32-19 32 0z" fill="#f08a3c"/>
  <rect x="14" y="16" width="36" height="6" rx="3" fill="#d96f24"/>
}
