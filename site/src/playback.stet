// Plays the service back.
import ./game

pub table Speed | label: Str | ticks_per_second: F64 {
  stroll        | "1×"       | 4.0
  bustle        | "3×"       | 12.0
  blur          | "20×"      | 80.0
}

// This is in ticks, and runs between them so that the cooks walk smoothly.
var time = 0.0
pub var is_playing = false
pub var speed = Speed.bustle

// The timeline only shows the service this far, so as not to give away its ending.
var furthest = 0

live last_tick = game.service.score.ticks
pub live tick = @time.floor().to_int_clamped(0, @last_tick)
pub live part_of_tick = @time - @time.floor()
pub live seen = min(@furthest, @last_tick)
pub live frame = game.service.frames[@tick]
pub live next_frame = game.service.frames[min(@tick + 1, @last_tick)]
pub live can_play = @last_tick > 0
pub live is_over = @can_play and @tick == @last_tick

task play {
  run while @is_playing

  var last_frame = await Window.next_frame()
  loop {
    now = await Window.next_frame()

    // A hidden tab gets no frames, and shouldn't leap ahead when it's shown again.
    seconds = min(now - last_frame, 250.0) / 1000.0
    last_frame = now
    move_to(@time + seconds * @speed.ticks_per_second)
  }
}

fn move_to(moment: F64) {
  @time = moment.clamp(0.0, F64(@last_tick))
  @furthest = max(@furthest, @tick)
  if @is_over {
    @is_playing = false
    game.saved.keep_score(game.day, game.plan, game.service.score)
  }
}

pub fn toggle() {
  if @is_over { @time = 0.0 }
  @is_playing = @can_play and not @is_playing
}

pub fn seek(tick: Int) {
  @is_playing = false
  move_to(F64(tick))
}

pub fn skip_to_end() { seek(@last_tick) }

pub fn set_speed(speed: Speed) { @speed = speed }

// Starts afresh, for a service that hasn't been seen yet.
pub fn reset() { (@time, @furthest, @is_playing) = (0.0, 0, false) }
