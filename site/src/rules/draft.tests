import ./plans { plan_of }

// The ids count up from 0, in the order of the letters.
fn draft_of(code: Str) -> Draft { Draft(plan_of(code)) }

test "cards are added, moved and removed" {
  var draft = draft_of("eke-w-")
  draft.remove(:dot, 2)
  draft.add(:mei, :serve)
  expect draft.plan().code() == "ek-w-s"
  draft.move(0, :dot, :dot, 1)
  draft.move(3, :gus, :mei, 0)
  expect draft.plan().code() == "ke--ws"
  draft.clear(:mei)
  expect draft.plan().code() == "ke--"
}

test "a full routine takes no more cards, but can still be put in order" {
  eggs = "e".repeat(15)
  var draft = draft_of("k{eggs}-w-")
  draft.add(:dot, :serve)
  draft.move(16, :gus, :dot, 0)
  expect draft.plan().code() == "k{eggs}-w-"
  draft.move(0, :dot, :dot, 15)
  expect draft.plan().code() == "{eggs}k-w-"
}
