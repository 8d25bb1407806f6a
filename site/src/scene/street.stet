// The street outside, with the bus and its passengers, and the clock.
import ../rules/setup { Setup, omelets_ordered, ticks_per_minute }

const seats_per_deck = omelets_ordered / 2
const skins: [Literal; 5] = ["#f6c3a5", "#b97a56", "#f3d0a4", "#96603f", "#e2a87c"]

const hairs: [Literal; 7] = [
  "#3a2a26", "#c7662d", "#e3e0dc", "#26202b", "#e0b64a", "#7a4a2a", "#5a3a8a",
]

pub view Street(setup: Setup, tick: Int, omelets: Int) {
  <rect width="960" height="130" fill="#bfe5f7"/>
  <path
    fill="#eab98c"
    d="M 0 110 v -34 h 40 l 14 -26 h 70 l 20 40 h 620 l 26 -34 h 60 l 14 20 h 96 v 34 z"
  />
  <rect y="108" width="960" height="22" fill="#7d7673"/>
  <Sign/>

  // The key has a new bus pull up for each day.
  <g class="bus" key={setup.minutes_to_noon}><Bus omelets={omelets}/></g>
  <Clock minutes_to_noon={F64(setup.noon() - tick) / F64(ticks_per_minute)}/>
}

view Sign() {
  <g class="inked">
    <path stroke-width="4" d="M 62 70 v 42"/>
    <path fill="#d9453a" d="M 18 22 l 92 -8 l -6 54 l -82 4 z"/>
  </g>
  <path class="bulbs" d="M 25 28 l 78 -7 l -5 41 l -70 4 z"/>
  <text class="sign" x="60" y="58" transform="rotate(-4)">"EAT"</text>
}

view Bus(omelets: Int) {
  <g class="inked">
    <path fill="#fffaf0" d="M 146 114 v -92 q 0 -14 14 -14 h 610 q 30 0 34 34 l 4 72 z"/>
    <path fill="#2aa79b" d="M 146 114 v -27 h 660.5 l 1.5 27 z"/>
    <path fill="#d8eef8" d="M 766 16 q 26 0 29 29 h -29 z M 766 52 h 30 l 2 29 h -32 z"/>
    <circle cx="801" cy="100" r="5" fill="#ffcf3f"/>
    for x in [220, 262, 716] {
      <circle cx={x} cy="112" r="15" fill="#3a2a26"/>
      <circle cx={x} cy="112" r="7" fill="#e9edf1"/>
    }
  </g>
  <text class="livery" x="490" y="106">"SUNNY SIDE TOURS"</text>
  for seat in 0..omelets_ordered {
    <g transform="translate({172 + seat % seats_per_deck * 30} {34 + seat / seats_per_deck * 36})">
      <Passenger seat={seat} is_fed={seat < omelets}/>
    </g>
  }
}

view Passenger(seat: Int, is_fed: Bool) {
  <rect class="inked window" class.fed={is_fed} x="-13" y="-18" width="26" height="29" rx="4"/>
  <circle cy="-1" r="9" fill={skins[seat * 3 % 11 % skins.size]}/>
  <path
    fill={hairs[seat % hairs.size]}
    d="M -9.5 -1 a 9.5 10.5 0 0 1 19 0 q -7 -3 -12 -6 q -2 4 -7 6"
  />
  <path
    class="inked"
    fill="none"
    d="M -3 -1 v 1 M 3 -1 v 1 {if is_fed { "M -3 3 q 3 3 6 0" } else { "M -2 5 q 2 -2 4 0" }}"
  />
  if is_fed {
    <path class="inked" fill="#ffc226" d="M -11 12 h 22 h -4 c 0 -7 -14 -7 -14 0"/>
  }
}

view Clock(minutes_to_noon: F64) {
  <g class="inked" transform="translate(886 52)">
    <path stroke-width="5" d="M 0 36 v 24"/>
    <circle r="39" fill="#d9453a"/>
    <circle r="32" fill="#fffaf0"/>
    for hour in 0..12 { <path d="M 0 -29 v 4" transform="rotate({hour * 30})"/> }
    <path
      class="hour-hand"
      stroke-width="4"
      d="M 0 0 v -16"
      transform="rotate({-minutes_to_noon / 2.0})"
    />
    <path
      class="minute-hand"
      stroke-width="2.5"
      d="M 0 0 v -25"
      transform="rotate({-minutes_to_noon * 6.0})"
    />
  </g>
}
