// Small drawings that the kitchen, the cards and the timeline share. Each is centered on the
// origin, and is about 24 wide.
import ../rules/cards { Card }
import ../rules/circle { Obstacle }
import ../rules/crew { Thing }
import ../rules/food { Pan }

pub view Egg(x: Int = 0, y: Int = 0) {
  <path
    class="inked glyph-egg"
    fill="#fff6e3"
    d="M {x} {y - 8} c 7 0 10 15 0 15 c -10 0 -7 -15 0 -15"
  />
}

pub view FryingPan(pan: Pan) {
  <g class="inked glyph-{pan.name}">
    <path stroke-width="3.4" d="M 6 -6 l 6 -6"/>
    <circle r="9.5" fill={if pan == :iron { "#4a505c" } else { "#cf6f35" }}/>
    <circle r="6.5" stroke="none" fill={if pan == :iron { "#737b8a" } else { "#f2a66f" }}/>
  </g>
}

view BothPans() {
  <g transform="translate(-4.5 -3) scale(.8)"><FryingPan pan={:iron}/></g>
  <g transform="translate(3.5 4) scale(.8)"><FryingPan pan={:copper}/></g>
}

pub view Omelet() {
  <g class="inked">
    <ellipse cy="4" rx="12" ry="5.5" fill="white"/>
    <path fill="#ffcf3f" d="M -8 4 a 8 9 0 0 1 16 0 z"/>
    <path stroke="#3f9a4d" d="M -2 0 l 1 -1 M 2 1 h 1"/>
  </g>
}

pub view ThingGlyph(thing: Thing) {
  match thing {
    :iron => <FryingPan pan={:iron}/>
    :copper => <FryingPan pan={:copper}/>
    :whisk => {
      <g class="inked glyph-whisk" transform="rotate(35)">
        <path fill="#eef2f6" d="M 0 4 c -13 -22 13 -22 0 0 c -4 -21 4 -21 0 0"/>
        <rect x="-2" y="3" width="4" height="10" rx="2" fill="#d9453a"/>
      </g>
    }
    :aisle => {
      <g class="inked glyph-aisle">
        <path fill="#d3a262" d="M -10 -11 h 20 v 5 h -20 z M -10 6 h 20 v 5 h -20 z"/>
        <path fill="none" d="M -8 0 h 16 m -3 -3 l 3 3 l -3 3 M -5 -3 l -3 3 l 3 3"/>
      </g>
    }
  }
}

pub view ObstacleGlyph(obstacle: Obstacle) {
  if obstacle is :held(thing, _) { <ThingGlyph thing={thing}/> } else { <BothPans/> }
}

pub view CardGlyph(card: Card) {
  match card {
    :fetch_eggs => {
      <Egg x={-4} y={-1}/>
      <Egg x={4} y={2}/>
    }
    :fetch_whisk => <ThingGlyph thing={:whisk}/>
    :fetch_iron => <ThingGlyph thing={:iron}/>
    :fetch_copper => <ThingGlyph thing={:copper}/>
    :fetch_any_pan => <BothPans/>
    :crack => {
      <g class="inked">
        <path
          fill="#fff6e3"
          d="M -1 -10 c -12 -3 -14 10 -5 11 l 0 -4 l 4 -2 z M 1 -10 c 12 -3 14 10 5 11 l 0 -4 l -4 -2 z"
        />
        <circle cy="6" r="4.5" fill="#ffb81f"/>
      </g>
    }
    :whisk => {
      <g class="inked">
        <path fill="#6fb3e0" d="M -11 0 h 22 a 11 10 0 0 1 -22 0"/>
        <path fill="none" d="M -7 -4 c -2 -8 15 -8 14 -2 c -1 4 -9 3 -7 -1"/>
      </g>
    }
    :cook => {
      <path
        class="inked"
        fill="#f2683a"
        d="M 0 -12 c 2 7 9 8 9 15 a 9 8 0 0 1 -18 0 c 0 -4 2 -6 3 -8 l 3 3 c 2 -3 3 -6 3 -10"
      />
      <path fill="#ffd84d" d="M 0 0 c 7 6 3 10 0 10 c -3 0 -7 -4 0 -10"/>
    }
    :serve => <Omelet/>
    :wash_whisk => <Washing><ThingGlyph thing={:whisk}/></Washing>
    :wash_iron => <Washing><ThingGlyph thing={:iron}/></Washing>
    :wash_copper => <Washing><ThingGlyph thing={:copper}/></Washing>
    :wash_pan => <Washing><BothPans/></Washing>
    :go_home => {
      <g class="inked glyph-home">
        <path fill="#fff6e3" d="M -8 -1 h 16 v 11 h -16 z"/>
        <path fill="#d9453a" d="M -12 -1 l 12 -10 l 12 10 z"/>
        <path fill="#6fb3e0" d="M -2.5 10 v -7 h 5 v 7 z"/>
      </g>
    }
  }
}

view Washing(children: view()) {
  children()
  <g fill="#dff3ff" stroke="#2f86c0">
    <circle cx="-6" cy="6" r="5"/>
    <circle cx="3" cy="8" r="3.5"/>
    <circle cx="-9" cy="-3" r="2.5"/>
  </g>
}

// Puts a glyph among text.
pub view Inline(children: view()) {
  <svg class="doodle" viewBox="-14 -14 28 28" aria-hidden="true">children()</svg>
}
