// Where every egg is, from the fridge to the plate or the floor.
import ./crew { Cook, PerCook, Thing }

pub const eggs_per_omelet = 2
pub const most_eggs_carried = 4

pub table Pan | thing: Thing {
  iron        | :iron
  copper      | :copper
}

// A pan that's cooking or ruined is on the stove. A ruined pan's eggs already count as spoiled.
pub type PanState = clean | dirty | cooking(ticks: Int) | ruined

// The ticks on the stove after which an omelet is ready, and after which it's burnt. The tick in
// which it's poured is the first.
pub data Heat { sets_at: Int, burns_at: Int } where 0 < sets_at < burns_at

// The ways to spoil an egg. Each label can follow "4 eggs".
pub table Mishap | label: Str {
  dropped        | "dropped from full hands"
  spilled        | "spilled from a full bowl"
  tainted        | "beaten with a dirty whisk"
  stuck          | "stuck to a dirty pan"
  burnt          | "burnt"
  rinsed         | "washed down the sink"
}

pub data Ledger { unused: Int, in_progress: Int, served: Int, spoiled: Int }

// Everything is counted in eggs, apart from `omelets`.
pub type Food {
  pub readonly stock: Size,
  pub readonly unused: Int,
  carried: PerCook<Int> = [0, 0, 0],
  pub readonly in_bowl: Int = 0,
  pub readonly in_jug: Int = 0,
  pans: [PanState; 2] = [:clean, :clean],
  pub readonly omelets: Int = 0,
  waste: [Int; 6] = [0; 6],
  pub readonly is_whisk_dirty: Bool = false,
}
  // Every egg is unused, in progress, served or spoiled.
  claim @stock
    == @unused
      + (@carried.sum() + @in_bowl + @in_jug + @eggs_in(:iron) + @eggs_in(:copper))
      + @omelets * eggs_per_omelet
      + @waste.sum()
  // The sum is never made to balance by eggs that don't exist.
  claim @unused >= 0 and @in_bowl >= 0 and @in_jug >= 0 and @omelets >= 0
  claim every cook: Cook { @carried_by(cook) >= 0 }
  claim every mishap: Mishap { @lost_to(mishap) >= 0 }
  // No count can overflow.
  claim every mishap: Mishap { @lost_to(mishap) <= @stock }
  claim every pan: Pan {
    if @pan(pan) is :cooking(ticks) { ticks < Int.max_value() }
  }

pub fn Food.new(stock: Size) -> Food { Food { stock, unused: stock } }

// Eggs only move one way: none goes back to the fridge, or comes back from a plate or the floor.
pub spec fn Food.comes_after(self, earlier: Food) -> Bool {
  @stock == earlier.stock
    and @unused <= earlier.unused
    and @omelets >= earlier.omelets
    and every mishap: Mishap { @lost_to(mishap) >= earlier.lost_to(mishap) }
}

pub fn Food.carried_by(self, cook: Cook) -> Int { @carried[Int(cook)] }

pub fn Food.pan(self, pan: Pan) -> PanState { @pans[Int(pan)] }

pub fn Food.lost_to(self, mishap: Mishap) -> Int { @waste[Int(mishap)] }

pub fn Food.ledger(self) -> Ledger {
  claim result.unused + result.in_progress + result.served + result.spoiled == @stock
  claim min(min(result.unused, result.in_progress), min(result.served, result.spoiled)) >= 0

  // With the sum, these leave in progress just the eggs that are in hand, bowl, jug or pan.
  claim result.unused == @unused and result.served == @omelets * eggs_per_omelet
  claim result.spoiled == Mishap.all.sum(mishap => @lost_to(mishap))

  Ledger {
    unused: @unused,
    in_progress: @carried.sum() + @in_bowl + @in_jug + @eggs_in(:iron) + @eggs_in(:copper),
    served: @omelets * eggs_per_omelet,
    spoiled: @waste.sum(),
  }
}

fn Food.eggs_in(self, pan: Pan) -> Int {
  if @pan(pan) is :cooking(_) { eggs_per_omelet } else { 0 }
}

pub fn Food.fetch(edit self, cook: Cook) {
  require @unused >= eggs_per_omelet

  @unused -= eggs_per_omelet
  if @carried[Int(cook)] < most_eggs_carried {
    @carried[Int(cook)] += eggs_per_omelet
  } else {
    @waste[Int(Mishap.dropped)] += eggs_per_omelet
  }
}

pub fn Food.crack(edit self, cook: Cook, bowl_size: Int) {
  require @carried_by(cook) >= eggs_per_omelet

  @carried[Int(cook)] -= eggs_per_omelet
  if @in_bowl < bowl_size {
    @in_bowl += eggs_per_omelet
  } else {
    @waste[Int(Mishap.spilled)] += eggs_per_omelet
  }
}

// Beats all that's in the bowl, and tips it into the jug.
pub fn Food.whisk(edit self) {
  if @is_whisk_dirty { @waste[Int(Mishap.tainted)] += @in_bowl } else { @in_jug += @in_bowl }
  @in_bowl = 0
  @is_whisk_dirty = true
}

pub fn Food.pour(edit self, pan: Pan) {
  require @in_jug >= eggs_per_omelet and @pan(pan) is :clean | :dirty

  is_clean = @pan(pan) == :clean
  @in_jug -= eggs_per_omelet
  if is_clean {
    @pans[Int(pan)] = :cooking(0)
  } else {
    @pans[Int(pan)] = :ruined
    @waste[Int(Mishap.stuck)] += eggs_per_omelet
  }
}

// Cooks what's in the pan for one tick. It takes no cook, since none has to be there.
pub fn Food.heat(edit self, pan: Pan, heat: Heat) {
  claim @stock == old @stock
  claim every other: Pan {
    if other != pan { @pan(other) == old @pan(other) }
  }

  claim match old @pan(pan) {
    :cooking(earlier) if earlier + 1 < heat.burns_at =>
      @pan(pan) is :cooking(later) and later == earlier + 1
    :cooking(_) => @pan(pan) == :ruined
    else => @pan(pan) == old @pan(pan)
  }

  :cooking(ticks) = @pan(pan) else return
  if ticks + 1 < heat.burns_at {
    @pans[Int(pan)] = :cooking(ticks + 1)
  } else {
    @pans[Int(pan)] = :ruined
    @waste[Int(Mishap.burnt)] += eggs_per_omelet
  }
}

// Slides an omelet onto a plate, or scrapes a ruined one into the bin.
pub fn Food.empty_pan(edit self, pan: Pan) {
  if @pan(pan) is :cooking(_) { @omelets += 1 }
  @pans[Int(pan)] = :dirty
}

pub fn Food.wash_pan(edit self, pan: Pan) {
  if @pan(pan) is :cooking(_) { @waste[Int(Mishap.rinsed)] += eggs_per_omelet }
  @pans[Int(pan)] = :clean
}

pub fn Food.wash_whisk(edit self) { @is_whisk_dirty = false }
