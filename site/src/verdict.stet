// What the page says about a circle, and about how the service ended.
import ./rules/best { Goal, Standing }
import ./rules/circle { Holdup }
import ./rules/days { Day }
import ./rules/kitchen { Kitchen }
import ./rules/reasons { Reason, reasons_for }
import ./rules/service { Ending, Score, Service }
import ./rules/setup { omelets_ordered }
import ./scene/faces { Cheers }
import ./scene/glyphs { Egg, Omelet }
import ./scene/ring { Ring }
import ./week { Star }
import ./wording { loss, minutes, names, words_for }

table headline(ending: Ending) -> Str {
  :fed         => "Everybody ate!"
  :gone_home   => "Everyone has gone home"
  :standstill  => "They could stand there forever"
  :out_of_eggs => "That was the last egg"
  :noon        => "It's noon, and the bus can't wait"
}

// The children are buttons for what to do next.
pub view Verdict(day: Day, service: Service, children: view()) {
  live holdups = circle.find(service.last_kitchen().custody)
  live score = service.score
  live reasons = reasons_for(service)

  <div class="verdict" class.won={service.ending == :fed}>
    <svg viewBox="-94 -90 188 188" aria-hidden="true">
      if service.ending == :fed {
        <Cheers/>
      } else if not @holdups.is_empty() {
        <Ring holdups={@holdups}/>
      } else {
        <g transform="scale(5)">
          if @score.omelets > 0 { <Omelet/> } else { <Egg/> }
        </g>
      }
    </svg>
    <div>
      <h2>{headline(service.ending)}</h2>
      <p class="result">
        "{@score.omelets} of {omelets_ordered} omelets · {minutes(@score.ticks)} minutes · "
        {@score.cards.with_noun("card", "cards")}
      </p>
      for at, reason in @reasons key at { <p class="reason"><ReasonInWords reason={reason}/></p> }
    </div>
    <div class="next">
      <Standings day={day} score={@score}/>
      <div class="row">children()</div>
    </div>
  </div>
}

// These go by this service alone, whatever stars the day has already.
view Standings(day: Day, score: Score) {
  <ul class="standings" aria-label="Goals">
    for goal in Goal.all {
      standing = goal.standing(day, score)
      <li class.met={standing == :met}>
        <Star is_earned={standing == :met}/>
        <span>"{goal.wording(day)}: " <b>{in_words(goal, standing)}</b></span>
      </li>
    }
  </ul>
}

fn in_words(goal: Goal, standing: Standing) -> Text {
  match (standing, goal) {
    (:met, _) => "met"
    (:unfed, _) => "feed the bus first"
    (:missed_by(omelets), :feed) => "{omelets.with_noun("omelet", "omelets")} short"
    (:missed_by(ticks), :hurry) => "{minutes(ticks)} minutes over"
    (:missed_by(cards), :economize) => "{cards.with_noun("card", "cards")} too many"
  }
}

view ReasonInWords(reason: Reason) {
  match reason {
    :circle(holdups) => <CircleInWords holdups={holdups}/>
    :biggest_loss(mishap, eggs) => "The biggest loss: {loss(mishap, eggs)}."
    :futile_card(cook, card, excuse) => {
      quoted = "“{excuse.label}”"
      "{cook.label} shrugged at every {card.label} card, at first with {quoted}."
    }
    :longest_delay(delay) => {
      (cook, awaited) = (delay.holdup.cook, words_for(delay.holdup.obstacle).awaited)
      "{cook.label} spent {minutes(delay.ticks)} minutes waiting for {awaited}."
    }
    :kept_by_washing_up(cooks) => "{names(cooks)} couldn't go home without washing up first."
  }
}

// This names a circle as soon as it closes, while service is still going on around it.
pub view CircleAlarm(kitchen: Kitchen) {
  live holdups = circle.find(kitchen.custody)

  if not @holdups.is_empty() { <p class="alarm"><CircleInWords holdups={@holdups}/></p> }
}

view CircleInWords(holdups: [Holdup]) {
  <b>"A circle! "</b>
  {
    holdups
      .map(holdup => "{holdup.cook.label} waits for {words_for(holdup.obstacle).awaited}.")
      .join(" ")
  }
}
