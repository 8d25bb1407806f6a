// Where every egg is, from the fridge to the plate or the floor.
import ./crew { Cook, PerCook, Thing }

pub const eggs_per_omelet = 2
pub const most_eggs_carried = 4

pub table Pan | thing: Thing {
  iron        | :iron
  copper      | :copper
}

// A pan that's cooking or ruined is on the stove. A ruined pan's eggs already count as spoiled.
pub type PanState = clean | dirty | cooking(ticks: Int) | ruined

// The ticks on the stove after which an omelet is ready, and after which it's burnt. The tick in
// which it's poured is the first.
pub data Heat { sets_at: Int, burns_at: Int } where 0 < sets_at < burns_at

// The ways to spoil an egg. Each label can follow "4 eggs".
pub table Mishap | label: Str {
  dropped        | "dropped from full hands"
  spilled        | "spilled from a full bowl"
  tainted        | "beaten with a dirty whisk"
  stuck          | "stuck to a dirty pan"
  burnt          | "burnt"
  rinsed         | "washed down the sink"
}

pub data Ledger { unused: Int, in_progress: Int, served: Int, spoiled: Int }

// The eggs that a day begins with. If it's so many apiece, each cook has their own bowl and jug
// too.
pub type Stock = shared(Size) | apiece(Size)

pub fn Stock.total(self) -> Int {
  match self {
    :shared(eggs) => eggs
    :apiece(eggs) => eggs * Cook.all.size
  }
}

// A carton, a bowl and a jug, and how their eggs have ended up. Everything is counted in eggs,
// apart from `omelets`.
pub data Supply {
  unused: Int,
  in_bowl: Int = 0,
  in_jug: Int = 0,
  omelets: Int = 0,
  waste: [Int; 6] = [0; 6],
}

// On a weekday all three cooks use one supply, and at the weekend each has their own. Match on this
// to show them all. What one cook's cards can reach is `Food.supply_for`.
pub type Supplies = shared(Supply) | apiece(PerCook<Supply>)

fn Supplies.used_by(self, cook: Cook) -> edit Supply {
  match edit self {
    :shared(supply) => supply
    :apiece(own) => own[Int(cook)]
  }
}

fn Supplies.total(self, count: fn(Supply) -> Int) -> Int {
  match self {
    :shared(supply) => count(supply)
    :apiece(own) => count(own[0]) + count(own[1]) + count(own[2])
  }
}

pub type Food {
  pub readonly stock: Stock,
  pub readonly supplies: Supplies,
  carried: PerCook<Int> = [0, 0, 0],
  pans: [PanState; 2] = [:clean, :clean],
  pourers: [Cook; 2] = [:dot, :dot],
  pub readonly is_whisk_dirty: Bool = false,
}
  // Every egg of each carton is unused, in progress, served or spoiled.
  claim match (@stock, @supplies) {
    (:shared(eggs), :shared(supply)) =>
      supply.accounts_for(eggs, @taken_by(:dot) + @taken_by(:gus) + @taken_by(:mei))
    (:apiece(eggs), :apiece(own)) => every cook: Cook {
      own[Int(cook)].accounts_for(eggs, @taken_by(cook))
    }
    else => false
  }
  claim every cook: Cook { @carried_by(cook) >= 0 }
  // No count can overflow.
  claim every pan: Pan {
    if @pan(pan) is :cooking(ticks) { ticks < Int.max_value() }
  }

// Whether the carton's eggs are all here, apart from those that cooks have taken. The sum is never
// made to balance by eggs that don't exist.
spec fn Supply.accounts_for(self, carton: Int, taken: Int) -> Bool {
  carton == @unused + (taken + @in_bowl + @in_jug) + @omelets * eggs_per_omelet + @waste.sum()
    and @unused >= 0
    and @in_bowl >= 0
    and @in_jug >= 0
    and @omelets >= 0
    and every mishap: Mishap { 0 <= @waste[Int(mishap)] <= carton }
}

// How many eggs the cook is carrying or cooking. The ledger counts these for itself, so that one
// slip can't change both it and the claim.
spec fn Food.taken_by(self, cook: Cook) -> Int {
  in_iron = if @pan(:iron) is :cooking(_) and @pourer(:iron) == cook { eggs_per_omelet } else { 0 }
  in_copper = if @pan(:copper) is :cooking(_) and @pourer(:copper) == cook {
    eggs_per_omelet
  } else {
    0
  }

  @carried_by(cook) + in_iron + in_copper
}

pub fn Food.new(stock: Stock) -> Food {
  supplies: Supplies = match stock {
    :shared(eggs) => :shared(Supply { unused: eggs })
    :apiece(eggs) => :apiece([Supply { unused: eggs }; 3])
  }

  Food { stock, supplies }
}

// Eggs only move one way: none goes back to the fridge, or comes back from a plate or the floor.
pub spec fn Food.comes_after(self, earlier: Food) -> Bool {
  @stock == earlier.stock and every cook: Cook {
    (now, then) = (@supply_for(cook), earlier.supply_for(cook))
    now.unused <= then.unused
      and now.omelets >= then.omelets
      and every mishap: Mishap { now.waste[Int(mishap)] >= then.waste[Int(mishap)] }
  }
}

// Whether eggs have only moved on, and none has been served or burnt.
spec fn Food.is_prepared_from(self, earlier: Food) -> Bool {
  @comes_after(earlier)
    and @omelets() == earlier.omelets()
    and @lost_to(:burnt) == earlier.lost_to(:burnt)
}

// The supply that the cook's cards use, whether it's everyone's or their own.
pub fn Food.supply_for(self, cook: Cook) -> read Supply {
  claim if @supplies is :shared(supply) { result == supply }
  claim if @supplies is :apiece(own) { result == own[Int(cook)] }

  @supplies.used_by(cook)
}

pub fn Food.carried_by(self, cook: Cook) -> Int { @carried[Int(cook)] }

pub fn Food.pan(self, pan: Pan) -> PanState { @pans[Int(pan)] }

// The cook who last poured into the pan, and so whose eggs are in it if it's cooking.
pub fn Food.pourer(self, pan: Pan) -> Cook { @pourers[Int(pan)] }

pub fn Food.omelets(self) -> Int { @supplies.total(it => it.omelets) }

pub fn Food.lost_to(self, mishap: Mishap) -> Int { @supplies.total(it => it.waste[Int(mishap)]) }

pub fn Food.ledger(self) -> Ledger {
  claim result.unused + result.in_progress + result.served + result.spoiled == @stock.total()
  claim min(min(result.unused, result.in_progress), min(result.served, result.spoiled)) >= 0

  // With the sum, these leave in progress just the eggs that are in hand, bowl, jug or pan.
  claim result.unused == match @supplies {
    :shared(supply) => supply.unused
    :apiece(own) => Cook.all.sum(cook => own[Int(cook)].unused)
  }

  claim result.served == @omelets() * eggs_per_omelet
  claim result.spoiled == Mishap.all.sum(mishap => @lost_to(mishap))

  taken = @in_hands_and_pans(:dot) + @in_hands_and_pans(:gus) + @in_hands_and_pans(:mei)
  Ledger {
    unused: @supplies.total(it => it.unused),
    in_progress: taken + @supplies.total(it => it.in_bowl + it.in_jug),
    served: @omelets() * eggs_per_omelet,
    spoiled: @supplies.total(it => it.waste.sum()),
  }
}

// What has become of one cook's carton, on a day when they have one.
pub fn Food.ledger_of(self, cook: Cook) -> Ledger {
  require @stock is :apiece(_)
  spec own = @supply_for(cook)
  claim @stock is :apiece(carton)
    and result.unused + result.in_progress + result.served + result.spoiled == carton
  claim min(min(result.unused, result.in_progress), min(result.served, result.spoiled)) >= 0
  claim result.unused == own.unused and result.served == own.omelets * eggs_per_omelet
  claim result.spoiled == own.waste.sum()
  spec pans = Pan.all.count(pan => @pan(pan) is :cooking(_) and @pourer(pan) == cook)
  claim result.in_progress == @carried_by(cook) + own.in_bowl + own.in_jug + eggs_per_omelet * pans

  supply = @supply_for(cook)
  Ledger {
    unused: supply.unused,
    in_progress: @in_hands_and_pans(cook) + supply.in_bowl + supply.in_jug,
    served: supply.omelets * eggs_per_omelet,
    spoiled: supply.waste.sum(),
  }
}

fn Food.in_hands_and_pans(self, cook: Cook) -> Int {
  @carried_by(cook) + @eggs_in(:iron, cook) + @eggs_in(:copper, cook)
}

fn Food.eggs_in(self, pan: Pan, cook: Cook) -> Int {
  if @pan(pan) is :cooking(_) and @pourer(pan) == cook { eggs_per_omelet } else { 0 }
}

pub fn Food.fetch(edit self, cook: Cook) {
  require @supply_for(cook).unused >= eggs_per_omelet
  claim @is_prepared_from(old self)

  edit supply = @supplies.used_by(cook)
  supply.unused -= eggs_per_omelet
  if @carried[Int(cook)] < most_eggs_carried {
    @carried[Int(cook)] += eggs_per_omelet
  } else {
    supply.waste[Int(Mishap.dropped)] += eggs_per_omelet
  }
}

pub fn Food.crack(edit self, cook: Cook, bowl_size: Int) {
  require @carried_by(cook) >= eggs_per_omelet
  claim @is_prepared_from(old self)

  edit supply = @supplies.used_by(cook)
  @carried[Int(cook)] -= eggs_per_omelet
  if supply.in_bowl < bowl_size {
    supply.in_bowl += eggs_per_omelet
  } else {
    supply.waste[Int(Mishap.spilled)] += eggs_per_omelet
  }
}

// Beats all that's in the bowl, and tips it into the jug.
pub fn Food.whisk(edit self, cook: Cook) {
  claim @is_prepared_from(old self)

  edit supply = @supplies.used_by(cook)
  if @is_whisk_dirty {
    supply.waste[Int(Mishap.tainted)] += supply.in_bowl
  } else {
    supply.in_jug += supply.in_bowl
  }

  supply.in_bowl = 0
  @is_whisk_dirty = true
}

pub fn Food.pour(edit self, cook: Cook, pan: Pan) {
  require @supply_for(cook).in_jug >= eggs_per_omelet and @pan(pan) is :clean | :dirty
  claim @is_prepared_from(old self)

  is_clean = @pan(pan) == :clean
  edit supply = @supplies.used_by(cook)
  supply.in_jug -= eggs_per_omelet
  @pourers[Int(pan)] = cook
  if is_clean {
    @pans[Int(pan)] = :cooking(0)
  } else {
    @pans[Int(pan)] = :ruined
    supply.waste[Int(Mishap.stuck)] += eggs_per_omelet
  }
}

// Cooks what's in the pan for one tick. It takes no cook, since none has to be there.
pub fn Food.heat(edit self, pan: Pan, heat: Heat) {
  spec is_due = old @pan(pan) is :cooking(cooked) and cooked + 1 >= heat.burns_at
  claim @comes_after(old self) and @omelets() == old @omelets()
  claim @lost_to(:burnt) == old @lost_to(:burnt) + if is_due { eggs_per_omelet } else { 0 }
  claim every other: Pan {
    if other != pan { @pan(other) == old @pan(other) }
  }

  // It takes no egg from a carton, a hand, a bowl or a jug, and serves none.
  claim every cook: Cook {
    (now, then) = (@supply_for(cook), old @supply_for(cook))
    now == Supply { ..then, waste: now.waste } and @carried_by(cook) == old @carried_by(cook)
  }

  claim match old @pan(pan) {
    :cooking(earlier) if earlier + 1 < heat.burns_at =>
      @pan(pan) is :cooking(later) and later == earlier + 1
    :cooking(_) => @pan(pan) == :ruined
    else => @pan(pan) == old @pan(pan)
  }

  :cooking(ticks) = @pan(pan) else return
  if ticks + 1 < heat.burns_at {
    @pans[Int(pan)] = :cooking(ticks + 1)
  } else {
    @supplies.used_by(@pourer(pan)).waste[Int(Mishap.burnt)] += eggs_per_omelet
    @pans[Int(pan)] = :ruined
  }
}

// Slides an omelet onto a plate, or scrapes a ruined one into the bin.
pub fn Food.empty_pan(edit self, pan: Pan) {
  claim @comes_after(old self) and @lost_to(:burnt) == old @lost_to(:burnt)
  claim @omelets() == old @omelets() + if old @pan(pan) is :cooking(_) { 1 } else { 0 }

  if @pan(pan) is :cooking(_) { @supplies.used_by(@pourer(pan)).omelets += 1 }
  @pans[Int(pan)] = :dirty
}

pub fn Food.wash_pan(edit self, pan: Pan) {
  claim @is_prepared_from(old self)

  if @pan(pan) is :cooking(_) {
    @supplies.used_by(@pourer(pan)).waste[Int(Mishap.rinsed)] += eggs_per_omelet
  }

  @pans[Int(pan)] = :clean
}

pub fn Food.wash_whisk(edit self) { @is_whisk_dirty = false }
