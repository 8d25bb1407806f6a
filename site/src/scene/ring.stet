// A circle of waiting cooks, drawn as a ring around the origin.
import math { tau }
import ../rules/circle { Holdup }
import ./faces { Face }
import ./glyphs { ObstacleGlyph, ThingGlyph }

const ring_radius = 70.0

// An arrowhead stands this many degrees before the cook that it points at, so as to clear their
// face and hat.
const arrow_lead = 33.0

// What's wanted lies this far along its arc. That's short of the middle, since the arrowhead takes
// up room at the far end.
const glyph_place = 0.44

// An arrow leads from each cook, by way of what they want, to each cook who has it. Most go
// clockwise around the ring.
pub view Ring(holdups: [Holdup]) {
  live share = 1.0 / F64(holdups.size)

  for at, holdup in holdups key at {
    next = holdups[(at + 1) % holdups.size].cook
    turn = (F64(at) - 0.5) * @share
    if holdup.holdings().all(((_, holder)) => holder == next) {
      <Arc turn={turn} share={@share}><ObstacleGlyph obstacle={holdup.obstacle}/></Arc>
      continue
    }

    for (thing, holder) in holdup.holdings() key thing {
      if holder == next {
        <Arc turn={turn} share={@share}><ThingGlyph thing={thing}/></Arc>
      } else {
        <Chord turn={turn}><ThingGlyph thing={thing}/></Chord>
      }
    }
  }

  // The faces come last, and hide the ends of the lines.
  for at, holdup in holdups key at {
    <g transform={on_ring((F64(at) - 0.5) * @share)}>
      <g transform="translate(0 5) scale(1.2)"><Face cook={holdup.cook} mood={:cross}/></g>
    </g>
  }
}

// This goes from the cook at `turn` to the next one, who is `share` of a turn further on.
view Arc(turn: F64, share: F64, children: view()) {
  <circle
    class="ring"
    r={ring_radius}
    pathLength="1"
    stroke-dasharray="{share} 1"
    transform="rotate({turn * 360.0 - 90.0})"
  />
  <path
    class="arrow"
    d="M -7 -8 l 14 9 l -14 7 z"
    transform="rotate({(turn + share) * 360.0 - arrow_lead}) translate(0 {-ring_radius})"
  />
  <g transform={on_ring(turn + share * glyph_place)}><circle class="wanted" r="18"/>children()</g>
}

// This cuts across a ring of three, from the cook at `turn` back to the one before. It's drawn from
// right to left, and then turned into place.
view Chord(turn: F64, children: view()) {
  live degrees = turn * 360.0 - 60.0

  <g class="chord" transform="rotate({@degrees})">
    <path class="ring" d="M 60 -35 q -60 12 -120 0"/>
    <path class="arrow" d="M -14 -37 l -15 6 l 13 9 z"/>
    <g transform="translate(5 -29) rotate({-@degrees})">
      <circle class="wanted" r="16"/>children()
    </g>
  </g>
}

// A whole turn goes once around the ring, from the top.
fn on_ring(turn: F64) -> Text {
  "translate({ring_radius * (turn * tau).sin()} {-ring_radius * (turn * tau).cos()})"
}
