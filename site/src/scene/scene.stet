// The picture of the diner.
import ../rules/service { Frame }
import ../rules/setup { Setup }
import ./cooks { Cooks }
import ./counts { Counts }
import ./room { Room }
import ./street { Street }

pub view Scene(setup: Setup, frame: Frame, next: Frame, part_of_tick: F64) {
  <svg class="scene" viewBox="0 0 960 470" role="img" aria-label="The diner's kitchen">
    <Street setup={setup} tick={frame.kitchen.tick} omelets={frame.kitchen.food.omelets()}/>
    <Room setup={setup} kitchen={frame.kitchen}/>
    <Cooks frame={frame} next={next} part_of_tick={part_of_tick}/>
  </svg>
  <Counts food={frame.kitchen.food} bowl_size={setup.bowl_size}/>
}
