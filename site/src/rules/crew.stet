// The cooks, and the things that they have to share.

// They're in order of seniority, which settles a tie between two who have waited equally long.
pub table Cook | label: Str | talent: Str {
  dot          | "Dot"      | "cracks"
  gus          | "Gus"      | "washes"
  mei          | "Mei"      | "whisks"
}

// The aisle takes one cook at a time, so it's shared out just as a utensil is.
pub table Thing | label: Str {
  iron          | "iron pan"
  copper        | "copper pan"
  whisk         | "whisk"
  aisle         | "aisle"
}

// What a cook can wait for.
pub type Need = the(Thing) | any_pan

pub fn Need.is_met_by(self, thing: Thing) -> Bool {
  match self {
    :the(named) => thing == named
    :any_pan => thing is :iron | :copper
  }
}

// One value for each cook, in the order of `Cook.all`.
pub type PerCook<T> = [T; 3]
