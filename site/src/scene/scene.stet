// The picture of the diner.
import ../rules/service { Frame }
import ../rules/setup { Setup }
import ./cooks { Cooks }
import ./room { Crates, Room }

pub view Scene(setup: Setup, frame: Frame, next: Frame, progress: F64) {
  <svg class="scene" viewBox="0 0 960 470" role="img" aria-label="The diner's kitchen">
    <Room setup={setup} kitchen={frame.kitchen}/>
    <Cooks frame={frame} next={next} progress={progress}/>
    <Crates/>
  </svg>
}
