// How the kitchen is arranged for one service.
import ./cards { Station }
import ./food { Heat, Pan, Stock }

pub const omelets_ordered = 40
pub const ticks_per_minute = 10

// The kitchen is a row of spots, and it takes a tick to walk from one to the next. Spots 0 to 2 are
// the back room, 3 and 4 are the aisle, and 5 and 6 are the cooking line.
pub type Spot = Int where 0 <= it <= 6

pub const starting_spot: Spot = 1

pub fn is_in_aisle(spot: Int) -> Bool { spot == 3 or spot == 4 }

pub data Setup {
  minutes_to_noon: Size = 120,
  eggs: Stock = :shared(96),
  bowl_size: Int = 6,
  sink: Spot = 1,
  hook: Spot = 2,
  iron: Heat = Heat { sets_at: 16, burns_at: 36 },
  copper: Heat = Heat { sets_at: 10, burns_at: 18 },
}

pub fn Setup.noon(self) -> Int { @minutes_to_noon * ticks_per_minute }

pub fn Setup.spot(self, station: Station) -> Spot {
  match station {
    :fridge => 0
    :sink => @sink
    :rack => 2
    :hook => @hook
    :counter => 5
    :stove => 6
  }
}

pub fn Setup.heat(self, pan: Pan) -> Heat {
  match pan {
    :iron => @iron
    :copper => @copper
  }
}
