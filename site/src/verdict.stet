// What the page says about a circle, and about how the service ended.
import math { tau }
import ./rules/best { Goal, Standing }
import ./rules/circle { Link }
import ./rules/crew { Cook }
import ./rules/days { Day }
import ./rules/food { Mishap }
import ./rules/kitchen { Kitchen }
import ./rules/service { Ending, Score, Service }
import ./rules/setup { omelets_ordered }
import ./rules/spans
import ./scene/faces { Face }
import ./scene/glyphs { Egg, ObstacleGlyph, Omelet, ThingGlyph }
import ./week { Star }
import ./wording { loss, minutes, names, waiting_on }

table headline(ending: Ending) -> Str {
  :fed         => "Everybody ate!"
  :gone_home   => "Everyone has gone home"
  :standstill  => "They could stand there forever"
  :out_of_eggs => "That was the last egg"
  :noon        => "It's noon, and the bus can't wait"
}

// `kitchen` is the kitchen as the service ended, and the children are buttons for what to do next.
pub view Verdict(day: Day, service: Service, kitchen: Kitchen, children: view()) {
  live links = circle.find(kitchen.custody)
  live score = service.score
  live kept = service.kept_by_washing_up()

  <div class="verdict" class.won={service.ending == :fed}>
    <svg viewBox="-94 -90 188 188" aria-hidden="true">
      if service.ending == :fed {
        <Cheers/>
      } else if not @links.is_empty() {
        <Ring links={@links}/>
      } else {
        <g transform="scale(5)">
          if @score.omelets > 0 { <Omelet/> } else { <Egg/> }
        </g>
      }
    </svg>
    <div>
      <h2>{headline(service.ending)}</h2>
      <p class="result">
        "{@score.omelets} of {omelets_ordered} omelets · {minutes(@score.ticks)} minutes · "
        {@score.cards.with_noun("card", "cards")}
      </p>
      if not @links.is_empty() { <p class="reason"><CircleInWords links={@links}/></p> }
      if service.ending != :fed and @links.is_empty() {
        <Troubles service={service} kitchen={kitchen}/>
      }
      if not @kept.is_empty() {
        <p class="reason">"{names(@kept)} couldn't go home without washing up first."</p>
      }
    </div>
    <div class="next">
      <Standings day={day} score={@score}/>
      <div class="row">children()</div>
    </div>
  </div>
}

view Cheers() {
  for cook in Cook.all {
    <g transform="translate({Int(cook) * 60 - 60} {if cook == :gus { -22 } else { -6 }}) scale(1.8)">
      <Face cook={cook} mood={:pleased}/>
    </g>
  }
  <g transform="translate(0 46) scale(4)"><Omelet/></g>
}

// These go by this service alone, whatever stars the day has already.
view Standings(day: Day, score: Score) {
  <ul class="standings" aria-label="Goals">
    for goal in Goal.all {
      standing = goal.standing(day, score)
      <li class.met={standing == :met}>
        <Star is_earned={standing == :met}/>
        <span>"{goal.wording(day)}: " <b>{in_words(goal, standing)}</b></span>
      </li>
    }
  </ul>
}

fn in_words(goal: Goal, standing: Standing) -> Text {
  match (standing, goal) {
    (:met, _) => "met"
    (:unfed, _) => "feed the bus first"
    (:missed_by(omelets), :feed) => "{omelets.with_noun("omelet", "omelets")} short"
    (:missed_by(ticks), :hurry) => "{minutes(ticks)} minutes over"
    (:missed_by(cards), :economize) => "{cards.with_noun("card", "cards")} too many"
  }
}

view Troubles(service: Service, kitchen: Kitchen) {
  live worst = Mishap.all.max_by(mishap => kitchen.food.lost_to(mishap))
  live delays = spans.delays(spans.up_to(spans.of_all_cooks(service.frames), kitchen.tick))

  if @worst is some(mishap) and kitchen.food.lost_to(mishap) > 0 {
    <p class="reason">"The biggest loss: {loss(kitchen.food, mishap)}."</p>
  }
  if spans.first_futile_card(service.frames) is some((cook, card, excuse)) {
    <p class="reason">
      "{cook.label} shrugged at every {card.label} card, at first with “{excuse.label}”."
    </p>
  } else if @delays.first() is some(delay) {
    <p class="reason">
      "{delay.link.cook.label} spent {minutes(delay.ticks)} minutes waiting for {waiting_on(delay.link)}."
    </p>
  }
}

// This names a circle as soon as it closes, while service is still going on around it.
pub view CircleAlarm(kitchen: Kitchen) {
  live links = circle.find(kitchen.custody)

  if not @links.is_empty() { <p class="alarm"><CircleInWords links={@links}/></p> }
}

view CircleInWords(links: [Link]) {
  <b>"A circle! "</b>
  {links.map(link => "{link.cook.label} waits for {waiting_on(link)}.").join(" ")}
}

// An arrow leads from each cook, by way of what they want, to each cook who has it. Most go
// clockwise around the ring.
view Ring(links: [Link]) {
  live share = 1.0 / F64(links.size)

  for at, link in links key at {
    next = links[(at + 1) % links.size].cook
    turn = (F64(at) - 0.5) * @share
    if link.holdings().all(((_, holder)) => holder == next) {
      <Arc turn={turn} share={@share}><ObstacleGlyph obstacle={link.obstacle}/></Arc>
      continue
    }

    for (thing, holder) in link.holdings() key thing {
      if holder == next {
        <Arc turn={turn} share={@share}><ThingGlyph thing={thing}/></Arc>
      } else {
        <Chord turn={turn}><ThingGlyph thing={thing}/></Chord>
      }
    }
  }

  // The faces come last, and hide the ends of the lines.
  for at, link in links key at {
    <g transform={on_ring((F64(at) - 0.5) * @share)}>
      <g transform="translate(0 5) scale(1.2)"><Face cook={link.cook} mood={:cross}/></g>
    </g>
  }
}

// This goes from the cook at `turn` to the next one, who is `share` of a turn further on.
view Arc(turn: F64, share: F64, children: view()) {
  <circle
    class="ring"
    r={ring_radius}
    pathLength="1"
    stroke-dasharray="{share} 1"
    transform="rotate({turn * 360.0 - 90.0})"
  />
  <path
    class="arrow"
    d="M -7 -8 l 14 9 l -14 7 z"
    transform="rotate({(turn + share) * 360.0 - 33.0}) translate(0 {-ring_radius})"
  />
  <g transform={on_ring(turn + share * 0.44)}><circle class="wanted" r="18"/>children()</g>
}

// This cuts across a ring of three, from the cook at `turn` back to the one before. It's drawn from
// right to left, and then turned into place.
view Chord(turn: F64, children: view()) {
  live degrees = turn * 360.0 - 60.0

  <g class="chord" transform="rotate({@degrees})">
    <path class="ring" d="M 60 -35 q -60 12 -120 0"/>
    <path class="arrow" d="M -14 -37 l -15 6 l 13 9 z"/>
    <g transform="translate(5 -29) rotate({-@degrees})">
      <circle class="wanted" r="16"/>children()
    </g>
  </g>
}

const ring_radius = 70.0

// A whole turn goes once around the ring, from the top.
fn on_ring(turn: F64) -> Text {
  "translate({ring_radius * (turn * tau).sin()} {-ring_radius * (turn * tau).cos()})"
}
