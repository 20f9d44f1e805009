// The pictures that contacts send.
import ../story/scene { Photo }

pub view Snapshot(photo: Photo) {
  <svg class="snapshot" viewBox="0 0 200 130" role="img" aria-label={photo.description}>
    match photo {
      :octopus => <Octopus/>
      :mug => <Mug/>
      :salmon_room => <SalmonRoom/>
      :lighthouse => <Lighthouse/>
      :house => <House/>
    }
  </svg>
}

view Octopus() {
  <rect width="200" height="130" fill="#17506b"/>
  <path d="M0 118q50-12 100-2t100-4v18H0z" fill="#c9b07f"/>
  <path
    d="M20 122q-10-24 2-40t-2-34M32 122q8-18 0-34"
    fill="none"
    stroke="#3f9f78"
    stroke-width="4"
  />
  <g fill="none" stroke="#f0795a" stroke-width="9" stroke-linecap="round">
    <path d="M82 72q-10 26-28 20t-2-18M90 76q-2 34-20 34M100 76q4 26-6 38"/>
    <path d="M110 76q4 34 24 32M118 72q22 18 32 0t12-30"/>
  </g>
  <ellipse cx="100" cy="50" rx="28" ry="32" fill="#f0795a"/>
  <g fill="#fff4dc"><circle cx="88" cy="60" r="7"/><circle cx="112" cy="60" r="7"/></g>
  <path d="M84 60h8M108 60h8" stroke="#221c24" stroke-width="3.5" stroke-linecap="round"/>
  <g fill="none" stroke="#9fd8ea">
    <circle cx="56" cy="30" r="4"/><circle cx="48" cy="16" r="2.5"/>
  </g>
}

view Mug() {
  <rect width="200" height="130" fill="#b9c2c4"/>
  <rect y="100" width="200" height="30" fill="#8a6a4b"/>
  <path d="M136 44c38-6 38 50 0 44" fill="none" stroke="#f4f1ea" stroke-width="10"/>
  <path d="M52 24h86v76q0 12-12 12H64q-12 0-12-12z" fill="#fffdf8"/>
  <ellipse cx="95" cy="24" rx="43" ry="6" fill="#d9d3c7"/>
  <g
    transform="rotate(-5 95 68)"
    fill="#b5372a"
    font-size="13"
    font-weight="800"
    text-anchor="middle"
  >
    <text x="95" y="64">"WE STICK"</text>
    <text x="95" y="81">"AROUND"</text>
  </g>
}

view SalmonRoom() {
  <rect width="200" height="130" fill="#ff7f66"/>
  <rect y="106" width="200" height="24" fill="#e8624c"/>
  <rect x="132" y="20" width="46" height="48" fill="#cfe9f7" stroke="#ffa08c" stroke-width="5"/>
  <path d="M155 20v48M132 44h46" stroke="#ffa08c" stroke-width="3"/>
  <path d="M18 60h7v56h-7zM112 80h7v36h-7z" fill="#7a4a34"/>
  <rect x="25" y="86" width="87" height="20" fill="#4a6fb0"/>
  <rect x="27" y="76" width="26" height="11" rx="5" fill="#fffdf8"/>

  // The thumb is Mom's.
  <ellipse
    cx="196"
    cy="132"
    rx="34"
    ry="46"
    transform="rotate(-30 196 132)"
    fill="#dba37c"
    opacity="0.92"
  />
}

view Lighthouse() {
  <rect width="200" height="130" fill="#7c9a6d"/>
  <rect y="104" width="200" height="26" fill="#b39366"/>
  <path d="M100 24L10 4v40zM100 24l90-20v40z" fill="#fff3ae" opacity="0.4"/>
  <path
    d="M92 108v14h-6M108 108v14h6M82 72l-18 14M118 72l18 14"
    fill="none"
    stroke="#dba37c"
    stroke-width="5"
    stroke-linecap="round"
  />
  <path d="M86 32h28l10 78H76z" fill="#fffdf8"/>
  <path d="M82 66h36l2 14H80zM78 94h44l2 16H76zM84 17l16-12 16 12z" fill="#c8402f"/>
  <rect x="89" y="17" width="22" height="15" fill="#ffd25e"/>
  <circle cx="100" cy="49" r="12" fill="#dba37c"/>
  <path
    d="M95.5 46v1M104.5 46v1M96 55q4-4 8 0"
    fill="none"
    stroke="#221c24"
    stroke-width="2"
    stroke-linecap="round"
  />
  <rect width="200" height="130" fill="none" stroke="#f7f1e6" stroke-width="8"/>
}

view House() {
  <rect width="200" height="130" fill="#c4d3de"/>
  <rect y="72" width="200" height="58" fill="#4d7591"/>
  <path
    d="M140 88h22M166 104h20M128 116h18"
    stroke="#c4d3de"
    stroke-width="2"
    stroke-linecap="round"
  />
  <path d="M0 84l96 2 18 16 8 28H0z" fill="#6b6f68"/>
  <rect x="30" y="52" width="52" height="36" fill="#f2c14a"/>
  <path d="M24 54l32-26 32 26z" fill="#3d3a45"/>
  <rect x="38" y="64" width="12" height="24" fill="#b5372a"/>
  <rect x="60" y="62" width="14" height="13" fill="#e9f3f8"/>
  <path
    d="M132 34q6-7 11 0 5-7 11 0M162 20q4-5 8 0 4-5 8 0"
    fill="none"
    stroke="#3d3a45"
    stroke-width="1.5"
  />
}
