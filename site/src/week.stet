// The days to choose from, and the chosen day's story and score.
import icons { Icon }
import widgets/menus
import widgets/tabs
import ./controls { IconButton }
import ./game
import ./playback
import ./rules/best { Goal, stars }
import ./rules/days { Day }
import ./rules/food { Pan }
import ./wording { minutes }

pub view DayTabs() {
  <tabs.Tabs
    id="days"
    class="days"
    aria-label="Days"
    items={Day.all}
    selected={game.day}
    on.select={game.choose_day(value)}
  >
    view label(day) {
      earned = stars(day, game.saved.best_for(day))
      {day.label}
      <span class="stars" role="img" aria-label={earned.with_noun("star", "stars")}>
        for star in 0..Goal.all.size { <Star is_earned={star < earned}/> }
      </span>
    }
  </tabs.Tabs>
}

pub view Star(is_earned: Bool) {
  <span class="star" class.earned={is_earned}><Icon name={icons.star}/></span>
}

pub view Briefing() {
  <div class="briefing">
    <p><b>"{game.day.title}. "</b>{game.day.story()}</p>
    <menus.Popover class="small" popup_label="Hint">
      view label() { <Icon name={icons.lightbulb}/> "Hint" }
      <p>{game.day.hint()}</p>
      for pan in Pan.all {
        heat = game.setup.heat(pan)
        <p class="muted heat">
          "In the {pan.thing.label}, eggs set at {minutes(heat.sets_at)} minutes and burn at {minutes(heat.burns_at)}."
        </p>
      }
    </menus.Popover>
  </div>
}

pub view Scoreboard() {
  live record = game.saved.best_for(game.day)

  <section class="panel scoreboard" aria-label="Score">
    <ScoreFigure
      goal={:feed}
      amount="{playback.frame.kitchen.food.omelets()}"
      unit="Good omelets"
      best={none}
    />
    <ScoreFigure
      goal={:hurry}
      amount={minutes(playback.tick)}
      unit="Minutes"
      best={@record.map(it => minutes(it.ticks))}
    />
    <ScoreFigure
      goal={:economize}
      amount="{game.plan.card_count()}"
      unit="Cards"
      best={@record.map(it => "{it.cards}")}
    />
  </section>
}

view ScoreFigure(goal: Goal, amount: Str, unit: Str, best: Text?) {
  live record = game.saved.best_for(game.day)
  live is_met = goal.is_met(game.day, @record)

  <div class="figure-{goal.name}">
    <p class="figure">
      <b>{amount}</b>
      <span>
        {unit} if best is some(figure) { <small>"best {figure}"</small> }
      </span>
      if goal.best_plan(@record) is not none {
        <IconButton
          label="Bring back the routines with the fewest {unit.lower_ascii()}"
          icon={icons.history}
          on.click={game.bring_back(goal)}
        />
      }
    </p>
    <p class="goal">
      <Star is_earned={@is_met}/>
      {goal.wording(game.day)}
      if @is_met { <span class="sr-only">", earned"</span> }
    </p>
  </div>
}
