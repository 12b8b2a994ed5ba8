// The player in profile. Each part of his equipment lights up while he's using it.
import ../player { Source }
import ../state

pub view Portrait(in_use: [Source]) {
  <svg viewBox="20 14 320 226" aria-hidden="true">
    <path class="mount" d="M46 150V240 M290 178C290 215 270 215 268 240"/>
    <rect class="gear" x="34" y="66" width="24" height="96" rx="12"/>
    <Head/>
    <rect
      class="part from-head"
      class.on={in_use.has(:head)}
      x="54"
      y="90"
      width="15"
      height="48"
      rx="7"
    />
    <g class="part from-joystick" class.on={in_use.has(:joystick)}>
      <rect x="201" y="150" width="66" height="9" rx="4"/>
      <rect x="262" y="126" width="56" height="56" rx="14"/>
      <path
        class="arrows"
        d="M285 142l5-5 5 5 M285 166l5 5 5-5 M278 149l-5 5 5 5 M302 149l5 5-5 5"
      />
    </g>
    <path
      class="breath from-sip"
      class.on={in_use.has(:sip)}
      d="M232 128l-7 7 7 7 M243 128l-7 7 7 7 M254 128l-7 7 7 7"
    />
    <path
      class="breath from-puff"
      class.on={in_use.has(:puff)}
      d="M223 167l7 7-7 7 M234 167l7 7-7 7 M245 167l7 7-7 7"
    />
    if state.player.inputs.any((_, input) => input.source == :other) {
      <circle class="part from-other" class.on={in_use.has(:other)} cx="206" cy="202" r="11"/>
    }
  </svg>
}

view Head() {
  <path
    class="skin"
    d="M100 225L102 186C100 172 70 160 70 112C68 58 105 32 142 32C180 32 200 58 201 88C201 96 199 100 202 106L214 128C216 134 211 137 203 139L206 149L200 154L205 160C203 165 200 166 201 174C202 188 188 192 162 188L160 225Z"
  />
  <path
    class="hair"
    d="M198 70C200 40 172 24 140 25C96 26 64 56 68 112C68 142 80 164 97 176C102 156 104 136 106 118C112 100 128 100 134 112C146 98 148 84 150 72C166 76 184 76 198 70Z"
  />
  <path class="feature" d="M127 116C116 106 110 126 124 138 M172 92Q182 87 191 91"/>
  <circle class="hair" cx="183" cy="105" r="3.5"/>
  <path
    class="shirt"
    d="M66 240C70 220 84 208 99 203C116 216 140 220 162 213C178 218 190 228 194 240Z"
  />
}
