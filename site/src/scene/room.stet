// The kitchen's walls and fittings. Each fitting is drawn around its own spot, with y = 0 at the
// height of the worktops.
import ../rules/cards { Station }
import ../rules/crew { Cook }
import ../rules/food { Food, Pan, Supply }
import ../rules/job { is_ready }
import ../rules/kitchen { Kitchen }
import ../rules/setup { Setup }
import ./glyphs { Egg, FryingPan, Omelet, ThingGlyph }

const golden_angle = 2.4

pub fn spot_x(spot: Int) -> Int { 70 + spot * 120 }

pub view Room(setup: Setup, kitchen: Kitchen) {
  <Walls/>
  <Chalkboard/>
  for station in Station.all {
    <g class="station-{station.name}" transform="translate({spot_x(setup.spot(station))} 250)">
      match station {
        :fridge => <Fridge food={kitchen.food}/>
        :sink => <Sink/>
        :rack => <Rack pans={Pan.all.filter(pan => kitchen.custody.holder(pan.thing) is none)}/>
        :hook => <Hook has_whisk={kitchen.custody.holder(:whisk) is none}/>
        :counter => <Counter food={kitchen.food} bowl_size={setup.bowl_size}/>
        :stove => <Stove food={kitchen.food} setup={setup}/>
      }
    </g>
  }
  <Hatch omelets={kitchen.food.omelets()}/>
  <Splats spot={setup.spot(:fridge)} eggs={kitchen.food.lost_to(:dropped)}/>
  <Splats spot={setup.spot(:counter)} eggs={kitchen.food.lost_to(:spilled)}/>
}

view Walls() {
  <defs>
    <pattern id="tiles" width="30" height="20" patternUnits="userSpaceOnUse">
      <path fill="#cdebdf" stroke="#b5dccd" d="M 0 0 h 30 v 20 h -30 z"/>
    </pattern>
    <pattern id="lino" width="80" height="48" y="305" patternUnits="userSpaceOnUse">
      <rect width="80" height="48" fill="#f8efdc"/>
      <path fill="#e9d8b9" d="M 0 0 h 40 v 48 h 40 v -24 h -80 z"/>
    </pattern>
    <pattern id="awning" width="60" height="22" y="130" patternUnits="userSpaceOnUse">
      <path fill="#d9453a" d="M 0 0 h 30 v 10 a 15 10 0 0 1 -30 0 z"/>
      <path fill="#fffaf0" d="M 30 0 h 30 v 10 a 15 10 0 0 1 -30 0 z"/>
    </pattern>
  </defs>
  <rect y="130" width="960" height="175" fill="url(#tiles)"/>
  <rect y="305" width="960" height="165" fill="url(#lino)"/>
  <rect y="297" width="960" height="8" fill="#5c9c8a"/>
  <rect y="130" width="960" height="22" fill="url(#awning)"/>
}

view Chalkboard() {
  <rect
    x="402"
    y="162"
    width="176"
    height="46"
    rx="3"
    fill="#35463f"
    stroke="#b9834a"
    stroke-width="5"
  />
  <text class="chalk" x="490" y="181">"Today: omelet"</text>
  <text class="chalk" x="490" y="198">"Tomorrow: omelet"</text>
}

view Fridge(food: Food) {
  <g class="inked">
    <rect x="-46" y="-92" width="92" height="156" rx="14" fill="#f6a9a0"/>
    <path stroke-width="4" d="M 35 22 v 22"/>
  </g>
  if food.supplies is :shared(supply) {
    <SharedEggs eggs={supply.unused}/>
  } else {
    for cook in Cook.all {
      <Carton cook={cook} eggs={food.supply_for(cook).unused}/>
    }
  }
}

view SharedEggs(eggs: Int) {
  <rect class="inked" x="-37" y="-82" width="74" height="76" rx="6" fill="#42606f"/>
  for egg in 0..eggs {
    <ellipse
      cx={F64(egg % 12) * 5.7 - 31.4}
      cy={-13.0 - F64(egg / 12) * 8.8}
      rx="2.4"
      ry="3.3"
      fill="#fff6e3"
    />
  }
  <text class="caption count" y="11">{eggs.with_noun("egg", "eggs")}</text>
}

// The three are high in the fridge, where no cook stands in front of them.
view Carton(cook: Cook, eggs: Int) {
  <g class="carton {cook.name}" transform="translate(0 {Int(cook) * 34 - 85})">
    <rect class="inked apron" x="-41" width="82" height="31" rx="5"/>
    <text class="name" x="-22" y="13">{cook.label}</text>
    <text class="name count" x="27" y="13">"{eggs}"</text>
    for egg in 0..eggs {
      <ellipse
        cx={F64(egg / 2) * 4.8 - 36.0}
        cy={19.0 + F64(egg % 2) * 6.8}
        rx="2"
        ry="2.8"
        fill="#fff6e3"
      />
    }
  </g>
}

view Cabinet(color: Literal) {
  <g class="inked">
    <rect x="-54" y="4" width="108" height="58" fill={color}/>
    <rect x="-58" y="-2" width="116" height="9" rx="3" fill="#e9edf1"/>
  </g>
}

view Sink() {
  <Cabinet color="#8fc4e6"/>
  <g class="inked">
    <path fill="#e9edf1" d="M -38 7 h 76 v 14 q 0 10 -10 10 h -56 q -10 0 -10 -10 z"/>
    <path fill="#c3ccd6" d="M 12 -2 v -28 c 0 -20 -30 -20 -30 0 h 7 c 0 -11 16 -11 16 0 v 28 z"/>
  </g>
  <g fill="white" stroke="#8fc4e6">
    <circle cx="-28" cy="-6" r="7"/>
    <circle cx="-16" cy="-5" r="5"/>
    <circle cx="27" cy="-5" r="6"/>
  </g>
}

view Rack(pans: [Pan]) {
  <rect class="inked" x="-54" y="-92" width="108" height="8" rx="3" fill="#b9834a"/>
  for pan in Pan.all {
    <g transform="translate({Int(pan) * 52 - 26} -54)">
      <circle class="vacancy" r="18"/>
      if pans.has(pan) {
        <g class="hanging" transform="scale(2.1) rotate(-45)"><FryingPan pan={pan}/></g>
      }
    </g>
  }
}

view Hook(has_whisk: Bool) {
  <rect class="inked" x="-17" y="-29" width="34" height="56" rx="6" fill="#e5c08c"/>
  if has_whisk {
    <g class="hanging" transform="scale(1.8) rotate(145)"><ThingGlyph thing={:whisk}/></g>
  } else {
    <path class="vacancy" d="M 0 -22 v 15 c -22 38 22 38 0 0"/>
  }
}

view Counter(food: Food, bowl_size: Int) {
  <Cabinet color="#f3d27a"/>
  if food.supplies is :shared(supply) {
    <g transform="translate(-26 -2)"><Bowl eggs={supply.in_bowl}/></g>
    <g transform="translate(26 -2)"><Jug eggs={supply.in_jug}/></g>
    <text class="caption count" x="-27" y="-40">"bowl {supply.in_bowl}/{bowl_size}"</text>
    <text class="caption count" x="26" y="-52">"jug {supply.in_jug}"</text>
  } else {
    for cook in Cook.all {
      <Shelf cook={cook} supply={food.supply_for(cook)} bowl_size={bowl_size}/>
    }
  }
}

view Shelf(cook: Cook, supply: Supply, bowl_size: Int) {
  <g class="shelf {cook.name}" transform="translate(0 {Int(cook) * 31 - 68})">
    <path class="inked apron" d="M -84 4 v -20 h 32 v 16 h 110 v 4 z"/>
    <text class="name" x="-68" y="-1">{cook.label}</text>
    <g transform="translate(-34 -1) scale(.6)"><Bowl eggs={supply.in_bowl}/></g>
    <text class="caption count" x="-6" y="-5">"{supply.in_bowl}/{bowl_size}"</text>
    <g transform="translate(22 -1) scale(.6)"><Jug eggs={supply.in_jug}/></g>
    <text class="caption count" x="48" y="-5">"{supply.in_jug}"</text>
  </g>
}

// A bowl and a jug stand on the origin, and have their cook's color if they have a cook.
pub view Bowl(eggs: Int) {
  for yolk in 0..eggs {
    <circle class="inked" cx={yolk * 7 - eggs * 7 / 2 + 4} cy="-24" r="5" fill="#ffb81f"/>
  }
  <path class="inked bowl" d="M -25 -23 h 50 a 25 23 0 0 1 -50 0"/>
}

pub view Jug(eggs: Int) {
  live depth = min(eggs * 3, 36)

  <rect x="-14" y="-40" width="28" height="40" fill="#f3fbff"/>
  <rect class="beaten" x="-14" y={-@depth} width="28" height={@depth} fill="#ffcf3f"/>
  <path class="inked jug" d="M -19 -40 h 33 v 40 h -28 v -34 z M 14 -32 c 13 0 13 22 0 22"/>
}

view Stove(food: Food, setup: Setup) {
  <Cabinet color="#d9453a"/>
  <rect class="inked" x="-38" y="24" width="76" height="30" rx="5" fill="#4b3a38"/>
  <path
    stroke="#fffaf0"
    stroke-width="8"
    stroke-linecap="round"
    stroke-dasharray="0 22"
    d="M -33 15 h 70"
  />
  <path class="inked" fill="#e9edf1" d="M -58 -2 l 3 -48 h 110 l 3 48 z"/>
  for pan in Pan.all {
    <g class="burner-{pan.name}" transform="translate({Int(pan) * 54 - 27} -26)">
      <Burner pan={pan} food={food} setup={setup}/>
    </g>
  }
}

view Burner(pan: Pan, food: Food, setup: Setup) {
  <circle r="13" fill="none" stroke="#8a93a0" stroke-width="6" stroke-dasharray="7 3.2"/>
  match food.pan(pan) {
    :cooking(ticks) => {
      is_set = is_ready(pan, food, setup)
      <circle class="flame" r="22"/>
      <g transform="scale(2.1)"><FryingPan pan={pan}/></g>
      <circle r="14" fill={if is_set { "#ffc226" } else { "#fff0b0" }}/>
      <Gauge ticks={ticks} heat={setup.heat(pan)}/>
      <text class="caption" y="-46">
        if is_set { "ready" } else { "runny" }
      </text>
    }
    :ruined => {
      <g transform="scale(2.1)"><FryingPan pan={pan}/></g>
      <circle r="14" fill="#2b1d17"/>
      <path class="smoke" d="M -7 -4 q -8 -9 0 -18 t 0 -18 M 7 -4 q -8 -9 0 -18 t 0 -18"/>
      <text class="caption" y="-46">"ruined"</text>
    }
    else => {}
  }
}

// The needle crosses the green while the omelet is good, and it burns at the end of the scale.
view Gauge(ticks: Int, heat: food.Heat) {
  live ready_from = 46 * heat.sets_at / heat.burns_at

  <g class="inked" transform="translate(-23 -39)">
    <rect width="46" height="8" fill="#fff0b0"/>
    <rect class="good" x={@ready_from} width={46 - @ready_from} height="8" fill="#63c174"/>
    <path class="needle" stroke-width="3" d="M {46 * ticks / heat.burns_at} -2 v 12"/>
  </g>
}

view Hatch(omelets: Int) {
  <g transform="translate(905 250)">
    <path class="inked" fill="#ffe9b8" d="M -42 0 v -50 a 42 36 0 0 1 84 0 v 50 z"/>
    <text class="caption served" y="-56">"served"</text>
    <text class="tally" y="-29">"{omelets}"</text>
    <rect class="inked" x="-46" y="-2" width="92" height="9" rx="3" fill="#b9834a"/>
    if omelets > 0 {
      // The key starts the plate's slide afresh for each omelet.
      <g class="order-up" key={omelets}><g transform="translate(0 -16) scale(1.7)"><Omelet/></g></g>
    }
  </g>
}

// Eggs that hit the floor spread out from the spot, as a sunflower's seeds do.
view Splats(spot: Int, eggs: Int) {
  for egg in 0..eggs {
    (distance, angle) = (F64(egg).sqrt(), F64(egg) * golden_angle)
    x = F64(spot_x(spot)) + distance * angle.cos() * 15.0
    y = 385.0 + distance * angle.sin() * 7.0
    <g class="splat" transform="translate({x} {y})">
      <path
        fill="white"
        stroke="#cdbfa6"
        d="M -13 0 q -1 -7 9 -6 q 9 -4 12 2 q 11 5 0 9 q -8 4 -13 0 q -8 1 -8 -5"
      />
      <ellipse rx="4.5" ry="3.2" fill="#ffb81f"/>
    </g>
  }
}

// These stand in front of the cooks, and leave room behind them for one to pass.
pub view Crates() {
  for row in 0..2 {
    for column in 0..3 {
      <g transform="translate({421 + column * 69} {392 + row * 50})">
        <rect class="inked" x="-34" y="-25" width="68" height="50" rx="3" fill="#d3a262"/>
        <path stroke="#a97a40" stroke-width="2" d="M -32 -15 h 64 M -32 15 h 64"/>
        <text class="stencil" y="4">{crate_labels[row * 3 + column]}</text>
      </g>
    }
  }
}

const crate_labels = ["ONE", "AT A", "TIME", "HAM", "BEANS", "COFFEE"]
