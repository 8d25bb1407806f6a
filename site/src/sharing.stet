// Links that carry a day's routines to a friend.
import browser
import router
import widgets/dialog
import widgets/toasts
import ./game
import ./rules/cards { Plan }
import ./rules/days { Day }

pub action copy_link() {
  skip if running

  page_address = window.location.origin + window.location.pathname
  link = "{page_address}?day={game.day.name}&plan={game.plan.code()}"
  if await Clipboard.write(link) {
    toasts.show("Copied a link to these routines.", kind: :success)
  } else {
    toasts.show("This browser wouldn't copy the link. It's {link}", kind: :warning, duration: 0s)
  }
}

task open_link {
  code = router.query("plan") else return
  named_day = Day.from_name(router.query("day") else "")

  // The link is used up, or a reload would bring its routines back over later edits.
  router.replace("/")
  (some(day), some(plan)) = (named_day, Plan.from_code(code)) else {
    toasts.show("The routines in that link couldn't be read.", kind: :warning)
    return
  }

  if await may_replace(day, plan) {
    game.choose_day(day)
    game.adopt(plan)
  }
}

fn may_replace(day: Day, plan: Plan) -> Bool {
  own = game.saved.plan_for(day)
  if own == plan or own == day.managers_plan() { return true }
  await dialog.confirm(
    "Use the routines in this link?",
    detail: "They'll replace the ones that you wrote for “{day.title}”.",
    accept: "Use them",
    decline: "Keep mine",
  )
}
