// The buttons that run the service.
import icons { Icon }
import ./game
import ./playback { Speed }
import ./wording { clock_time }

pub view Controls() {
  <div class="controls">
    <button class="primary play" disabled={not playback.can_play} on.click={playback.toggle()}>
      <Icon name={if playback.is_playing { icons.pause } else { icons.play }}/>
      {play_label()}
    </button>
    <div>
      <IconButton
        label="Back to the start"
        icon={icons.skip_back}
        disabled={playback.tick == 0}
        on.click={playback.seek(0)}
      />
      <IconButton
        label="Step back"
        icon={icons.chevron_left}
        disabled={playback.tick == 0}
        on.click={playback.seek(playback.tick - 1)}
      />
      <IconButton
        label="Step forward"
        icon={icons.chevron_right}
        disabled={not @can_advance}
        on.click={playback.seek(playback.tick + 1)}
      />
      <IconButton
        label="Skip to the end"
        icon={icons.skip_forward}
        disabled={not @can_advance}
        on.click={playback.skip_to_end()}
      />
    </div>
    <div class="segmented" role="group" aria-label="Speed">
      for speed in Speed.all {
        <button aria-pressed={speed == playback.speed} on.click={playback.set_speed(speed)}>
          {speed.label}
        </button>
      }
    </div>
    <time>{clock_time(game.setup, playback.tick)}</time>
  </div>
}

live can_advance = playback.can_play and not playback.is_over

fn play_label() -> Str {
  if playback.is_playing { return "Pause" }
  if playback.is_over { return "Watch again" }
  if playback.tick == 0 { "Open the diner" } else { "Carry on" }
}

pub view IconButton(label: Str, icon: icons.Drawing, ...button) {
  <button class="ghost icon" aria-label={label} data-tip={label} ...><Icon name={icon}/></button>
}
