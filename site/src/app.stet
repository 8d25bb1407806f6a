import widgets/toasts
import widgets/tooltips
import ./accounts { Delays, Eggs }
import ./controls { Controls }
import ./game
import ./playback
import ./routines { Routines }
import ./scene/scene { Scene }
import ./timeline { Timeline }
import ./verdict { CircleAlarm, Verdict }

view Page() {
  <div class="diner">
    <header class="masthead"><h1>"Forty Omelets " <span>"by Noon"</span></h1></header>
    <main>
      <div class="column">
        <Stage/>
        <Timeline/>
        <Delays/>
      </div>
      <div class="column">
        <Routines/>
        <Eggs food={playback.frame.kitchen.food}/>
      </div>
    </main>
    <toasts.ToastList/>
    <tooltips.Tooltips/>
  </div>
}

view Stage() {
  <section class="panel stage" aria-label="Service">
    <Scene
      setup={game.setup}
      frame={playback.frame}
      next={playback.next_frame}
      progress={playback.part_of_tick}
    />
    <div role="status">
      if playback.is_over {
        <Verdict service={game.service} kitchen={playback.frame.kitchen}>
          <button class="small" on.click={playback.seek(playback.tick - 1)}>"Look around"</button>
        </Verdict>
      } else {
        <CircleAlarm kitchen={playback.frame.kitchen}/>
      }
    </div>
    <Controls/>
  </section>
}
