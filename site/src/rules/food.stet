// Where every egg is, from the fridge to the plate or the floor.
import ./crew { Cook, PerCook, Thing }

pub const eggs_per_omelet = 2
pub const most_eggs_carried = 4

pub table Pan | thing: Thing {
  iron        | :iron
  copper      | :copper
}

// A pan that's cooking or ruined is on the stove. A ruined pan's eggs already count as spoiled.
pub type PanState = clean | dirty | cooking(ticks: Int) | ruined

// The ticks on the stove after which an omelet is ready, and after which it's burnt. The tick in
// which it's poured is the first.
pub data Heat { sets_at: Int, burns_at: Int } where 0 < sets_at < burns_at

// The ways to spoil an egg. Each label can follow "4 eggs".
pub table Mishap | label: Str {
  dropped        | "dropped from full hands"
  spilled        | "spilled from a full bowl"
  tainted        | "beaten with a dirty whisk"
  stuck          | "stuck to a dirty pan"
  burnt          | "burnt"
  rinsed         | "washed down the sink"
}

pub data Ledger { unused: Int, in_progress: Int, served: Int, spoiled: Int }

// The eggs that a day begins with. If it's so many apiece, each cook has their own bowl and jug
// too.
pub type Stock = shared(Size) | apiece(Size)

pub fn Stock.total(self) -> Int {
  match self {
    :shared(eggs) => eggs
    :apiece(eggs) => eggs * Cook.all.size
  }
}

// Whose supply the cook uses. One that's shared is kept as Dot's, and the others' are empty.
fn Stock.owner_for(self, cook: Cook) -> Cook {
  if self is :shared(_) { :dot } else { cook }
}

fn Stock.carton_of(self, owner: Cook) -> Int {
  match self {
    :shared(eggs) => if owner == :dot { eggs } else { 0 }
    :apiece(eggs) => eggs
  }
}

// A carton, a bowl and a jug, and how their eggs have ended up. Everything is counted in eggs,
// apart from `omelets`.
pub data Supply {
  unused: Int,
  in_bowl: Int = 0,
  in_jug: Int = 0,
  omelets: Int = 0,
  waste: [Int; 6] = [0; 6],
}

pub type Food {
  pub readonly stock: Stock,
  supplies: PerCook<Supply>,
  carried: PerCook<Int> = [0, 0, 0],
  pans: [PanState; 2] = [:clean, :clean],
  pourers: [Cook; 2] = [:dot, :dot],
  pub readonly is_whisk_dirty: Bool = false,
}
  // Every egg of each carton is unused, in progress, served or spoiled.
  claim every owner: Cook {
    supply = @supplies[Int(owner)]
    @stock.carton_of(owner)
      == supply.unused
        + (@in_hands_and_pans(owner) + supply.in_bowl + supply.in_jug)
        + supply.omelets * eggs_per_omelet
        + supply.waste.sum()
  }
  // The sum is never made to balance by eggs that don't exist.
  claim every owner: Cook {
    supply = @supplies[Int(owner)]
    supply.unused >= 0 and supply.in_bowl >= 0 and supply.in_jug >= 0 and supply.omelets >= 0
  }
  claim every cook: Cook { @carried_by(cook) >= 0 }
  // No count can overflow.
  claim every owner: Cook {
    every mishap: Mishap {
      0 <= @supplies[Int(owner)].waste[Int(mishap)] <= @stock.carton_of(owner)
    }
  }
  claim every pan: Pan {
    if @pan(pan) is :cooking(ticks) { ticks < Int.max_value() }
  }

// How many of the owner's eggs the cooks are carrying or cooking.
spec fn Food.in_hands_and_pans(self, owner: Cook) -> Int {
  carried = match @stock {
    :shared(_) => if owner == :dot { @carried[0] + @carried[1] + @carried[2] } else { 0 }
    :apiece(_) => @carried_by(owner)
  }

  carried + @eggs_in(:iron, owner) + @eggs_in(:copper, owner)
}

pub fn Food.new(stock: Stock) -> Food {
  supplies = [
    Supply { unused: stock.carton_of(:dot) },
    Supply { unused: stock.carton_of(:gus) },
    Supply { unused: stock.carton_of(:mei) },
  ]
  Food { stock, supplies }
}

// Eggs only move one way: none goes back to the fridge, or comes back from a plate or the floor.
pub spec fn Food.comes_after(self, earlier: Food) -> Bool {
  @stock == earlier.stock and every owner: Cook {
    (now, then) = (@own_supply(owner), earlier.own_supply(owner))
    now.unused <= then.unused
      and now.omelets >= then.omelets
      and every mishap: Mishap { now.waste[Int(mishap)] >= then.waste[Int(mishap)] }
  }
}

// Whether eggs have only moved on, and none has been served or burnt.
spec fn Food.is_prepared_from(self, earlier: Food) -> Bool {
  @comes_after(earlier)
    and @omelets() == earlier.omelets()
    and @lost_to(:burnt) == earlier.lost_to(:burnt)
}

pub spec fn Food.own_supply(self, owner: Cook) -> Supply { @supplies[Int(owner)] }

// The supply that the cook's cards use.
pub fn Food.supply(self, cook: Cook) -> read Supply {
  claim if @stock is :apiece(_) { result == @own_supply(cook) }
  claim if @stock is :shared(_) {
    result.unused == Cook.all.sum(owner => @own_supply(owner).unused)
  }

  @supplies[Int(@stock.owner_for(cook))]
}

pub fn Food.carried_by(self, cook: Cook) -> Int { @carried[Int(cook)] }

pub fn Food.pan(self, pan: Pan) -> PanState { @pans[Int(pan)] }

// The cook who last poured into the pan, and so whose eggs are in it if it's cooking.
pub fn Food.pourer(self, pan: Pan) -> Cook { @pourers[Int(pan)] }

pub fn Food.omelets(self) -> Int {
  @supplies[0].omelets + @supplies[1].omelets + @supplies[2].omelets
}

pub fn Food.lost_to(self, mishap: Mishap) -> Int {
  at = Int(mishap)
  @supplies[0].waste[at] + @supplies[1].waste[at] + @supplies[2].waste[at]
}

pub fn Food.ledger(self) -> Ledger {
  claim result.unused + result.in_progress + result.served + result.spoiled == @stock.total()
  claim min(min(result.unused, result.in_progress), min(result.served, result.spoiled)) >= 0

  // With the sum, these leave in progress just the eggs that are in hand, bowl, jug or pan.
  claim result.unused == Cook.all.sum(owner => @own_supply(owner).unused)
    and result.served == @omelets() * eggs_per_omelet
  claim result.spoiled == Mishap.all.sum(mishap => @lost_to(mishap))

  (dot, gus, mei) = (@ledger_of(:dot), @ledger_of(:gus), @ledger_of(:mei))
  Ledger {
    unused: dot.unused + gus.unused + mei.unused,
    in_progress: dot.in_progress + gus.in_progress + mei.in_progress,
    served: dot.served + gus.served + mei.served,
    spoiled: dot.spoiled + gus.spoiled + mei.spoiled,
  }
}

// What has become of one cook's carton.
pub fn Food.ledger_of(self, owner: Cook) -> Ledger {
  spec own = @own_supply(owner)
  claim min(min(result.unused, result.in_progress), min(result.served, result.spoiled)) >= 0
  claim result.unused == own.unused and result.served == own.omelets * eggs_per_omelet
  claim result.spoiled == own.waste.sum()
  claim if @stock is :apiece(carton) {
    result.unused + result.in_progress + result.served + result.spoiled == carton
      and result.in_progress
        == @carried_by(owner)
          + own.in_bowl
          + own.in_jug
          + eggs_per_omelet * Pan.all.count(
            pan => @pan(pan) is :cooking(_) and @pourer(pan) == owner
          )
  }

  supply = @supplies[Int(owner)]
  Ledger {
    unused: supply.unused,
    in_progress: @in_progress(owner),
    served: supply.omelets * eggs_per_omelet,
    spoiled: supply.waste.sum(),
  }
}

fn Food.in_progress(self, owner: Cook) -> Int {
  supply = @supplies[Int(owner)]
  in_hand = match @stock {
    :shared(_) => if owner == :dot { @carried.sum() } else { 0 }
    :apiece(_) => @carried_by(owner)
  }

  in_hand + supply.in_bowl + supply.in_jug + @eggs_in(:iron, owner) + @eggs_in(:copper, owner)
}

fn Food.eggs_in(self, pan: Pan, owner: Cook) -> Int {
  is_owners = @pan(pan) is :cooking(_) and @stock.owner_for(@pourer(pan)) == owner
  if is_owners { eggs_per_omelet } else { 0 }
}

fn Food.slot_of(self, cook: Cook) -> Int { Int(@stock.owner_for(cook)) }

pub fn Food.fetch(edit self, cook: Cook) {
  require @supply(cook).unused >= eggs_per_omelet
  claim @is_prepared_from(old self)

  edit supply = @supplies[@slot_of(cook)]
  supply.unused -= eggs_per_omelet
  if @carried[Int(cook)] < most_eggs_carried {
    @carried[Int(cook)] += eggs_per_omelet
  } else {
    supply.waste[Int(Mishap.dropped)] += eggs_per_omelet
  }
}

pub fn Food.crack(edit self, cook: Cook, bowl_size: Int) {
  require @carried_by(cook) >= eggs_per_omelet
  claim @is_prepared_from(old self)

  edit supply = @supplies[@slot_of(cook)]
  @carried[Int(cook)] -= eggs_per_omelet
  if supply.in_bowl < bowl_size {
    supply.in_bowl += eggs_per_omelet
  } else {
    supply.waste[Int(Mishap.spilled)] += eggs_per_omelet
  }
}

// Beats all that's in the bowl, and tips it into the jug.
pub fn Food.whisk(edit self, cook: Cook) {
  claim @is_prepared_from(old self)

  edit supply = @supplies[@slot_of(cook)]
  if @is_whisk_dirty {
    supply.waste[Int(Mishap.tainted)] += supply.in_bowl
  } else {
    supply.in_jug += supply.in_bowl
  }

  supply.in_bowl = 0
  @is_whisk_dirty = true
}

pub fn Food.pour(edit self, cook: Cook, pan: Pan) {
  require @supply(cook).in_jug >= eggs_per_omelet and @pan(pan) is :clean | :dirty
  claim @is_prepared_from(old self)

  is_clean = @pan(pan) == :clean
  edit supply = @supplies[@slot_of(cook)]
  supply.in_jug -= eggs_per_omelet
  @pourers[Int(pan)] = cook
  if is_clean {
    @pans[Int(pan)] = :cooking(0)
  } else {
    @pans[Int(pan)] = :ruined
    supply.waste[Int(Mishap.stuck)] += eggs_per_omelet
  }
}

// Cooks what's in the pan for one tick. It takes no cook, since none has to be there.
pub fn Food.heat(edit self, pan: Pan, heat: Heat) {
  spec is_due = old @pan(pan) is :cooking(cooked) and cooked + 1 >= heat.burns_at
  claim @comes_after(old self) and @omelets() == old @omelets()
  claim @lost_to(:burnt) == old @lost_to(:burnt) + if is_due { eggs_per_omelet } else { 0 }
  claim every other: Pan {
    if other != pan { @pan(other) == old @pan(other) }
  }

  claim match old @pan(pan) {
    :cooking(earlier) if earlier + 1 < heat.burns_at =>
      @pan(pan) is :cooking(later) and later == earlier + 1
    :cooking(_) => @pan(pan) == :ruined
    else => @pan(pan) == old @pan(pan)
  }

  :cooking(ticks) = @pan(pan) else return
  if ticks + 1 < heat.burns_at {
    @pans[Int(pan)] = :cooking(ticks + 1)
  } else {
    @supplies[@slot_of(@pourer(pan))].waste[Int(Mishap.burnt)] += eggs_per_omelet
    @pans[Int(pan)] = :ruined
  }
}

// Slides an omelet onto a plate, or scrapes a ruined one into the bin.
pub fn Food.empty_pan(edit self, pan: Pan) {
  claim @comes_after(old self) and @lost_to(:burnt) == old @lost_to(:burnt)
  claim @omelets() == old @omelets() + if old @pan(pan) is :cooking(_) { 1 } else { 0 }

  if @pan(pan) is :cooking(_) { @supplies[@slot_of(@pourer(pan))].omelets += 1 }
  @pans[Int(pan)] = :dirty
}

pub fn Food.wash_pan(edit self, pan: Pan) {
  claim @is_prepared_from(old self)

  if @pan(pan) is :cooking(_) {
    @supplies[@slot_of(@pourer(pan))].waste[Int(Mishap.rinsed)] += eggs_per_omelet
  }

  @pans[Int(pan)] = :clean
}

pub fn Food.wash_whisk(edit self) { @is_whisk_dirty = false }
