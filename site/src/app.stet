import widgets/toasts
import widgets/tooltips
import ./controls { Controls }
import ./game
import ./playback
import ./routines { Routines }
import ./scene/scene { Scene }
import ./timeline { Timeline }

view Page() {
  <div class="diner">
    <header class="masthead"><h1>"Forty Omelets " <span>"by Noon"</span></h1></header>
    <main>
      <section class="panel stage" aria-label="Service">
        <Scene
          setup={game.setup}
          frame={playback.frame}
          next={playback.next_frame}
          progress={playback.part_of_tick}
        />
        <Controls/>
      </section>
      <Routines/>
      <div class="records"><Timeline/></div>
    </main>
    <toasts.ToastList/>
    <tooltips.Tooltips/>
  </div>
}
