// The cards that routines are made of.
import ./crew { Cook, Need, PerCook }

pub const longest_routine = 16

// The places where work is done. Pans are kept on the rack, and the whisk on the hook.
pub type Station = fridge | sink | rack | hook | counter | stove

// A card's `letter` stands for it in saved games and in links, so it mustn't change.
pub table Card  | label: Str      | letter: Char | station: Station | takes: Need? {
  fetch_eggs    | "Fetch eggs"    | 'e'          | :fridge          | none
  fetch_whisk   | "Fetch whisk"   | 'w'          | :hook            | Need.the(:whisk)
  fetch_iron    | "Fetch iron"    | 'i'          | :rack            | Need.the(:iron)
  fetch_copper  | "Fetch copper"  | 'c'          | :rack            | Need.the(:copper)
  fetch_any_pan | "Fetch any pan" | 'p'          | :rack            | Need.any_pan
  crack         | "Crack"         | 'k'          | :counter         | none
  whisk         | "Whisk"         | 'b'          | :counter         | none
  cook          | "Cook"          | 'o'          | :stove           | none
  serve         | "Serve"         | 's'          | :stove           | none
  wash_whisk    | "Wash whisk"    | 'W'          | :sink            | none
  wash_iron     | "Wash iron"     | 'I'          | :sink            | none
  wash_copper   | "Wash copper"   | 'C'          | :sink            | none
  wash_pan      | "Wash pan"      | 'P'          | :sink            | none
  go_home       | "Go home"       | 'h'          | :fridge          | none
}

// How long a card takes once the cook has walked to its station. Each cook has one talent.
pub table ticks_for(card: Card, cook: Cook) -> Int {
  :crack      | :dot => 2
  :crack      | _    => 4
  :wash_whisk or :wash_iron or :wash_copper or :wash_pan | :gus => 2
  :wash_whisk or :wash_iron or :wash_copper or :wash_pan | _ => 4
  :whisk      | :mei => 4
  :whisk      | _    => 8
  :fetch_eggs | _    => 2
  _           | _    => 1
}

pub data Plan { routines: PerCook<List<Card>> }

pub fn Plan.routine(self, cook: Cook) -> [Card] { @routines[Int(cook)] }

pub fn Plan.card_count(self) -> Int { @routines.sum(routine => routine.size) }

// Writes a letter for each card, with dashes between the cooks, as in "ewkbW-iosI-".
pub fn Plan.code(self) -> Text {
  @routines.map(routine => routine.map(card => "{card.letter}").join("")).join("-")
}

pub fn Plan.from_code(code: Str) -> Plan? {
  parts = code.split('-').list()
  [dot, gus, mei] = parts else return none
  Plan { routines: [try read_routine(dot), try read_routine(gus), try read_routine(mei)] }
}

fn read_routine(letters: Str) -> List<Card>? {
  if letters.size > longest_routine { return none }
  var routine = List<Card>()
  for letter in letters.chars {
    routine.push(try Card.all.first_where(card => card.letter == letter))
  }

  routine
}
