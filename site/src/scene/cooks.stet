// The cooks on the kitchen floor, with what they carry and what's on their minds.
import math { pi }
import ../rules/crew { Cook }
import ../rules/food { Pan }
import ../rules/kitchen { Activity, Kitchen }
import ../rules/service { Frame }
import ../rules/setup { is_in_aisle }
import ./faces { Face, Mood, mood_of }
import ./glyphs { CardGlyph, Egg, FryingPan, ObstacleGlyph, ThingGlyph }
import ./room { Crates, spot_x }

// `part_of_tick` is how far the tick has got, from 0 at `frame` to 1 at `next`.
pub view Cooks(frame: Frame, next: Frame, part_of_tick: F64) {
  live present = Cook.all.filter(cook => not frame.kitchen.is_home(cook))

  for cook in @present {
    <g class="cook {cook.name}" transform={placement(cook, frame, next, part_of_tick)}>
      <WholeCook cook={cook} kitchen={frame.kitchen} mood={mood_of(cook, frame)}/>
    </g>
  }

  <Crates/>

  // The bubbles come last, so that nothing stands in front of one.
  for cook in @present {
    <g transform={placement(cook, frame, next, part_of_tick)}>
      <Bubble activity={frame.activity(cook)} is_pleased={frame.is_bus_fed()}/>
    </g>
  }
}

// Where a cook's feet are. Each has a lane of their own, except in the aisle.
fn footing(cook: Cook, frame: Frame) -> (F64, F64) {
  spot = frame.kitchen.worker(cook).spot
  if is_in_aisle(spot) { return (F64(spot_x(spot)), 364.0) }
  (F64(spot_x(spot) + Int(cook) * 48 - 54), F64(366 + Int(cook) * 45))
}

fn placement(cook: Cook, frame: Frame, next: Frame, part_of_tick: F64) -> Text {
  ((x, y), (next_x, next_y)) = (footing(cook, frame), footing(cook, next))
  hop = if frame.activity(cook) is :walk(_) | :work(_) {
    (part_of_tick * pi).sin() * 3.0
  } else {
    0.0
  }

  across = x + (next_x - x) * part_of_tick
  down = y + (next_y - y) * part_of_tick - hop
  "translate({across.to_fixed(1)} {down.to_fixed(1)})"
}

view WholeCook(cook: Cook, kitchen: Kitchen, mood: Mood) {
  <ellipse rx="21" ry="5" opacity=".15"/>
  <g class="inked">
    <path stroke-width="7" d="M -7 -14 v 11 M 7 -14 v 11"/>
    <path fill="white" d="M -22 -24 q 0 -28 22 -28 q 22 0 22 28 z"/>
    <path class="apron" d="M -9 -48 h 18 l 8 16 v 20 h -34 v -20 z"/>
  </g>
  <text class="name" y="-19">{cook.label}</text>
  <g transform="translate(0 -62) scale(1.1)"><Face cook={cook} mood={mood}/></g>
  <Armful cook={cook} kitchen={kitchen}/>
}

view Armful(cook: Cook, kitchen: Kitchen) {
  live eggs = kitchen.food.carried_by(cook)

  for pan in Pan.all {
    state = kitchen.food.pan(pan)
    if kitchen.custody.holder(pan.thing) == cook and state is :clean | :dirty {
      <g class="held-{pan.name}" transform="translate(-33 {-16 - Int(pan) * 18}) scale(1.4)">
        <FryingPan pan={pan}/>
        if state == :dirty { <path class="crumbs" d="M -3 -2 h 1 M 2 3 h 1 M 3 -3 h .1"/> }
      </g>
    }
  }
  if kitchen.custody.holder(:whisk) == cook {
    <g class="held-whisk" transform="translate(-26 -56) scale(-1.5 1.5)">
      <ThingGlyph thing={:whisk}/>
      if kitchen.food.is_whisk_dirty { <path class="crumbs" d="M 3 -7 h .1 M 6 -5 h .1"/> }
    </g>
  }
  for egg in 0..@eggs { <Egg x={egg * 9 - (@eggs - 1) * 9 / 2} y={-38}/> }
}

view Bubble(activity: Activity, is_pleased: Bool) {
  if activity is :walk(_) { return }
  <g
    class="bubble"
    class.waiting={activity is :wait(_) and not is_pleased}
    transform="translate(41 -82)"
  >
    if not is_pleased
        and activity is :wait(holdup)
        and holdup.obstacle is :both_pans(iron, copper) {
      <PanBalloon holders={[iron, copper]}/>
    } else {
      <Balloon activity={activity} is_pleased={is_pleased}/>
    }
  </g>
}

// A wait for any pan shows both, each over the name of its holder.
view PanBalloon(holders: [Cook]) {
  <path
    class="balloon"
    d="M -17 5 v -16 q 0 -10 10 -10 h 62 q 10 0 10 10 v 22 q 0 10 -10 10 h -65 l -13 -4 z"
  />
  <text class="either" x="24" y="-2">"or"</text>
  for pan in Pan.all {
    holder = holders[Int(pan)]
    <g class="awaited-{pan.name} {holder.name}" transform="translate({Int(pan) * 44 + 2} -7)">
      <g transform="scale(.95)"><FryingPan pan={pan}/></g>
      <rect class="apron" x="-15" y="11" width="30" height="14" rx="4"/>
      <text class="name" y="22.5">{holder.label}</text>
    </g>
  }
}

view Balloon(activity: Activity, is_pleased: Bool) {
  <path class="balloon" d="M -17 5 a 18 18 0 1 1 7 10 l -13 2 z"/>
  match activity {
    _ if is_pleased => <path class="heart" d="M 0 11 c -20 -13 -7 -26 0 -15 c 7 -11 20 2 0 15"/>
    :work(card) => <CardGlyph card={card}/>
    :wait(holdup) => <ObstacleGlyph obstacle={holdup.obstacle}/>
    :shrug(_, _) => <text y="7">"?"</text>
    :watch => <text y="2">"…"</text>
    else => <text y="6">"zz"</text>
  }
}
