import widgets/dialog
import widgets/tabs
import widgets/toasts
import widgets/tooltips
import ./accounts { Delays, Eggs }
import ./controls { Controls }
import ./game
import ./help { Help }
import ./keys
import ./playback
import ./routines { Routines }
import ./rules/days { Day }
import ./scene/scene { Scene }
import ./timeline { Timeline }
import ./verdict { CircleAlarm, Verdict }
import ./week { Briefing, DayTabs, Scoreboard }

view Page() {
  <div on.keydown={keys.press(event)}>
    <header class="masthead">
      <h1>"Forty Omelets " <span>"by Noon"</span></h1>
      <DayTabs/>
      <Help/>
    </header>
    <main>
      <tabs.Panel id="days" class="play-area">
        <div class="column">
          <Stage/>
          <Timeline/>
          <Delays/>
        </div>
        <div class="column">
          <Scoreboard/>
          <Routines/>
          <Eggs food={playback.frame.kitchen.food}/>
        </div>
      </tabs.Panel>
    </main>
    <dialog.ConfirmDialog/>
    <toasts.ToastList/>
    <tooltips.Tooltips/>
  </div>
}

view Stage() {
  <section class="panel stage" aria-label="Service">
    <Briefing/>
    <div class="picture">
      <Scene
        setup={game.setup}
        frame={playback.frame}
        next={playback.next_frame}
        part_of_tick={playback.part_of_tick}
      />
      <div role="status">
        if playback.is_over { <Finale/> } else { <CircleAlarm kitchen={playback.frame.kitchen}/> }
      </div>
    </div>
    <Controls/>
  </section>
}

view Finale() {
  var is_put_aside = false
  live next_day = if game.service.ending == :fed { Day.all.get(Int(game.day) + 1) } else { none }

  if @is_put_aside {
    <CircleAlarm kitchen={playback.frame.kitchen}/>
  } else {
    <Verdict day={game.day} service={game.service}>
      if @next_day is some(day) {
        <button class="small primary" on.click={game.choose_day(day)}>"Next day"</button>
      }
      <button class="small" on.click={@is_put_aside = true}>"Look around"</button>
    </Verdict>
  }
}
