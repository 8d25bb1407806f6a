// The whole morning in one strip, with the waits in red. It's also the slider that moves the clock.
import ./game
import ./playback
import ./rules/crew { Cook }
import ./rules/spans
import ./wording { clock_time }

pub view Overview() {
  live noon = game.setup.noon()
  live end = game.service.score.ticks

  <div class="overview">
    <svg viewBox="0 0 {@noon} 25" preserveAspectRatio="none" aria-hidden="true">
      for cook in Cook.all { <Track cook={cook}/> }
      <rect class="unseen" x={playback.seen} width={@noon} height="25"/>
      <path class="now" d="M {playback.tick} 0 v 25"/>
    </svg>
    // The slider can't be seen. It lies over as much of the morning as the service lasts.
    <input
      type="range"
      aria-label="Time"
      aria-valuetext={clock_time(game.setup, playback.tick)}
      min="0"
      max={@end}
      disabled={not playback.can_play}
      style.width="{100.0 * F64(@end) / F64(@noon)}%"
      value={playback.tick}
      on.input={playback.seek(value)}
    />
  </div>
}

view Track(cook: Cook) {
  live y = 5.0 + F64(Int(cook)) * 7.5
  live waits = spans.of_cook(game.service.frames, cook).filter(span => span.what is :wait(_))
  live end = game.service.home_time(cook) else game.service.score.ticks

  if game.plan.routine(cook).is_empty() { return }
  <g class={cook.name}>
    <path class="busy" d="M 0 {@y} H {@end}"/>
    <path class="waits" d={@waits.map(span => "M {span.from} {@y} H {span.to}").join(" ")}/>
  </g>
}
