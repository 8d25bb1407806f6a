// A plan that's being edited. Each card has an id here, so that it can be followed as it's dragged.
import ./cards { Card, Plan, longest_routine }
import ./crew { Cook, PerCook }

pub data Row { id: Int, card: Card }

pub type Draft { lists: PerCook<List<Row>> = [[], [], []], next_id: Int = 0 }
  // A longer routine couldn't be read back from a saved game or a link.
  claim every cook: Cook { @lists[Int(cook)].size <= longest_routine }
  // No two cards share an id, so none is removed or moved in another's place.
  claim every id: Int {
    @copies_of(id) <= if id < @next_id { 1 } else { 0 }
  }

spec fn Draft.copies_of(self, id: Int) -> Int {
  @lists[0].count(row => row.id == id)
    + @lists[1].count(row => row.id == id)
    + @lists[2].count(row => row.id == id)
}

pub fn Draft.new(plan: Plan) -> Draft {
  var draft = Draft {}
  for cook in Cook.all {
    for card in plan.routine(cook) { draft.add(cook, card) }
  }

  draft
}

pub fn Draft.rows(self, cook: Cook) -> List<Row> { @lists[Int(cook)] }

pub fn Draft.plan(self) -> Plan {
  Plan { routines: [@cards(:dot), @cards(:gus), @cards(:mei)] }
}

fn Draft.cards(self, cook: Cook) -> List<Card> { @lists[Int(cook)].map(row => row.card) }

pub fn Draft.is_full(self, cook: Cook) -> Bool { @lists[Int(cook)].size >= longest_routine }

pub fn Draft.add(edit self, cook: Cook, card: Card) {
  claim if old @is_full(cook) {
    identical(self, old self)
  } else {
    @lists[Int(cook)] == old @lists[Int(cook)] + [Row { id: old @next_id, card }]
  }

  claim every other: Cook {
    other == cook or @lists[Int(other)] == old @lists[Int(other)]
  }

  if @is_full(cook) { return }
  @lists[Int(cook)].push(Row { id: @next_id, card })
  @next_id += 1
}

pub fn Draft.remove(edit self, cook: Cook, id: Int) {
  claim @lists[Int(cook)] == old @lists[Int(cook)].filter(row => row.id != id)
  claim every other: Cook {
    other == cook or @lists[Int(other)] == old @lists[Int(other)]
  }

  @lists[Int(cook)].retain(row => row.id != id)
}

pub fn Draft.clear(edit self, cook: Cook) { @lists[Int(cook)].clear() }

// The card ends up at `index` of its new routine. If that has no room, the card stays where it was.
pub fn Draft.move(edit self, id: Int, from: Cook, to: Cook, index: Size) {
  // No card is lost or doubled by a move.
  claim is_permutation(
    @lists[0] + @lists[1] + @lists[2],
    old @lists[0] + old @lists[1] + old @lists[2],
  )

  spec is_possible =
    old @lists[Int(from)].any(row => row.id == id) and (from == to or not old @is_full(to))
  claim if is_possible {
    @lists[Int(to)][min(index, @lists[Int(to)].size - 1)].id == id
  } else {
    identical(self, old self)
  }

  at = @lists[Int(from)].find_where(row => row.id == id) else return
  if from != to and @is_full(to) { return }
  row = @lists[Int(from)].remove(at)
  edit routine = @lists[Int(to)]
  routine.insert(min(index, routine.size), row)
}
