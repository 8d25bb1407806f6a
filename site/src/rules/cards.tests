import ./plans { plan_of }

type Routine = List<Card> where it.size <= longest_routine

test "a plan's code reads back as the same plan" (dot: Routine, gus: Routine, mei: Routine) {
  plan = Plan { routines: [dot, gus, mei] }
  expect Plan.from_code(plan.code()) == plan
}

test "a code gives each cook their own cards" {
  plan = plan_of("ek--W")
  expect plan.routine(:dot) == [Card.fetch_eggs, Card.crack]
  expect plan.routine(:gus).is_empty()
  expect plan.routine(:mei) == [Card.wash_whisk]
  expect plan.card_count() == 3
}

expect Plan.from_code(each("", "e-k", "e-k-b-o", "e-x-", "é--", "e".repeat(17) + "--")) is none
expect Plan.from_code("e".repeat(16) + "--") is not none
