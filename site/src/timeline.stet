// The timeline: a lane for each cook and each thing, which scrolls to follow the service.
import ./game
import ./overview { Overview }
import ./playback
import ./rules/crew { Cook, Thing }
import ./rules/kitchen { Activity }
import ./rules/setup { ticks_per_minute }
import ./rules/spans { Span }
import ./scene/faces { Portrait }
import ./scene/glyphs { CardGlyph, Inline, ObstacleGlyph }
import ./wording { clock_time, doing, minutes, words_for }

// Bars are only drawn within this many ticks of now. The styles see to it that no lane shows more.
const reach = 130

live first_drawn = max(playback.tick - reach, 0)
live last_drawn = min(playback.tick + reach, game.setup.noon())

fn in_view<T: Equal + Copy>(all: [Span<T>]) -> List<Span<T>> {
  spans.up_to(all.filter(span => span.to > @first_drawn and span.from < @last_drawn), playback.seen)
}

pub view Timeline() {
  live does_anyone_leave = Cook.all.any(cook => game.service.home_time(cook) is not none)

  <section class="panel timeline" aria-label="Timeline">
    <header>
      <h2>"Timeline"</h2>
      <Legend/>
    </header>
    <div class="chart">
      <div class="names">
        for cook in Cook.all {
          <div class="of-cook"><Portrait cook={cook}/>{cook.label}</div>
        }
        for thing in Thing.all { <div class="of-thing">{thing.label}</div> }
      </div>
      <div class="lanes" style.--reach={reach}>
        if playback.seen == 0 {
          <p>"Open the diner, and every step and every wait will be written here."</p>
        }
        <div
          class="strip"
          class.roomy={@does_anyone_leave}
          style.--now={F64(playback.tick) + playback.part_of_tick}
        >
          <Ruler/>
          for cook in Cook.all { <CookLane cook={cook}/> }
          for thing in Thing.all { <ThingLane thing={thing}/> }
        </div>
      </div>
      <div class="morning">"all morning"</div>
      <Overview/>
    </div>
  </section>
}

view Legend() {
  <div class="legend">
    <span><i class="walk"></i>"walks"</span>
    <span><i class="work"></i>"works"</span>
    <span><i class="watch"></i>"watches"</span>
    <span><i class="shrug"></i>"shrugs"</span>
    <span><i class="wait"></i>"waits"</span>
    <span><i class="home"></i>"gone home"</span>
  </div>
}

view Ruler() {
  <div class="ruler">
    for minute in @first_drawn / ticks_per_minute..=@last_drawn / ticks_per_minute {
      <span style.--from={minute * ticks_per_minute}>
        {clock_time(game.setup, minute * ticks_per_minute)}
      </span>
    }
  </div>
}

view CookLane(cook: Cook) {
  live all = spans.of_cook(game.service.frames, cook).filter(span => span.what != :home)
  live home_time = game.service.home_time(cook)

  <div class="lane of-cook {cook.name}">
    for span in in_view(@all) key span.from {
      <Bar
        from={span.from}
        to={span.to}
        kind={kind_of(span.what)}
        story="{cook.label} {doing(span.what)}"
      >
        match span.what {
          :work(card) if span.to - span.from > 1 => <Inline><CardGlyph card={card}/></Inline>
          :wait(holdup) if span.to - span.from > 1 => {
            <Inline><ObstacleGlyph obstacle={holdup.obstacle}/></Inline>
            if span.to - span.from > 6 { <span>{words_for(holdup.obstacle).caption}</span> }
          }
          else => {}
        }
      </Bar>
    }
    if @home_time is some(from) and from <= playback.seen { <HomeBar cook={cook} from={from}/> }
  </div>
}

// This is drawn before it has any length, since the last cook's leaving ends the service.
view HomeBar(cook: Cook, from: Int) {
  <Bar
    from={from}
    to={playback.seen}
    kind={kind_of(:home)}
    story="{cook.label} {doing(:home)}, from {minutes(from)} minutes on"
  >
    <Inline><CardGlyph card={:go_home}/></Inline>
    <span>
      if playback.seen - from > 18 { "gone home at {minutes(from)} min" } else { {minutes(from)} }
    </span>
  </Bar>
}

fn kind_of(activity: Activity) -> Literal {
  match activity {
    :idle => "idle"
    :home => "home"
    :walk(_) => "walk"
    :work(_) => "work"
    :watch => "watch"
    :shrug(_, _) => "shrug"
    :wait(_) => "wait"
  }
}

view ThingLane(thing: Thing) {
  live all = spans.of_thing(game.service.frames, thing, game.setup)

  <div class="lane of-thing of-{thing.name}">
    for span in in_view(@all) key span.from {
      holder = span.what.holder else continue
      contents = span.what.contents
      note = if contents == :nothing { "" } else { ", and its omelet is {contents.name}" }
      <div class={holder.name}>
        <Bar
          from={span.from}
          to={span.to}
          kind={contents.name}
          story="{holder.label} has the {thing.label}{note}"
        >
          if span.to - span.from > 4 {
            <span>
              if contents == :nothing { {holder.label} } else { {contents.name} }
            </span>
          }
        </Bar>
      </div>
    }
  </div>
}

// A click goes to the bar's start. The keyboard gets there by stepping, so Tab passes bars by.
view Bar(from: Int, to: Int, kind: Literal, story: Str, children: view()) {
  live label = "{story} ({minutes(to - from)} min)"

  <button
    class="plain bar {kind}"
    tabindex="-1"
    aria-label={@label}
    data-tip={@label}
    style.--from={from}
    style.--to={to}
    on.click={playback.seek(from)}
  >
    <span class="caption">children()</span>
  </button>
}
