// The editor: a tray of cards, and a list for each cook.
import icons { Icon }
import extra/sortable
import widgets/toasts
import ./controls { IconButton }
import ./game
import ./playback
import ./rules/cards { Card, longest_routine }
import ./rules/crew { Cook }
import ./rules/draft { Row }
import ./scene/faces { Portrait, mood_of }
import ./scene/glyphs { CardGlyph, Inline }
import ./sharing
import ./wording { doing, instructions }

// The cook who gets the cards that are picked from the tray.
var chosen = Cook.dot

fn add_card(card: Card) {
  cook = @chosen
  warn_if_full(cook)
  game.revise(it => it.add(cook, card))
}

fn move_card(move: sortable.Move<Int>) {
  (from, to) = (Cook.all[move.from.list], Cook.all[move.to.list])
  if from != to { warn_if_full(to) }
  game.revise(it => it.move(move.id, from, to, move.to.index))
}

fn warn_if_full(cook: Cook) {
  if game.draft.is_full(cook) {
    toasts.show("{cook.label} can only remember {longest_routine} cards.", kind: :warning)
  }
}

pub view Routines() {
  live lists = Cook.all.map(cook => game.draft.rows(cook))
  live board =
    sortable.board(@lists, row => row.id, row => row.card.label, on.move: move_card(value))

  <section class="panel routines" aria-label="Routines">
    <header>
      <h2>"Routines"</h2>
      <IconButton
        label="Undo"
        icon={icons.undo_2}
        disabled={not game.history.can_undo()}
        on.click={game.undo_edit()}
      />
      <IconButton
        label="Redo"
        icon={icons.redo_2}
        disabled={not game.history.can_redo()}
        on.click={game.redo_edit()}
      />
      <IconButton
        label="Restore the manager's routines"
        icon={icons.clipboard_list}
        on.click={game.adopt(game.day.managers_plan())}
      />
      <IconButton
        label="Copy a link to these routines"
        icon={icons.share_2}
        on.click={sharing.copy_link()}
      />
    </header>
    <Tray/>
    <div class="lists">
      for cook in Cook.all { <Routine cook={cook} board={@board}/> }
    </div>
  </section>
}

view Tray() {
  <div class="tray {@chosen.name}" role="group" aria-label="Cards to add">
    <p>"Pick a card to give it to " <b>{@chosen.label}</b> ". Drag the ones below into order."</p>
    for card in Card.all {
      <button
        class="plain ticket at-{card.station.name}"
        aria-label="Add {card.label}"
        data-tip={instructions(card)}
        on.click={add_card(card)}
      >
        <Inline><CardGlyph card={card}/></Inline>
        {card.label}
      </button>
    }
  </div>
}

view Routine(cook: Cook, board: sortable.board<Row, Int>) {
  live rows = game.draft.rows(cook)
  live mood = mood_of(cook, playback.frame)
  live activity = playback.frame.activity(cook)
  live current_id = playback.frame.kitchen.card_index(cook, game.plan).map(at => @rows[at].id)

  <div
    class="routine {cook.name}"
    class.chosen={cook == @chosen}
    class.waiting={@mood == :cross}
    tabindex="-1"
  >
    <button
      class="plain chooser"
      aria-label="Give cards to {cook.label}"
      aria-pressed={cook == @chosen}
      on.click={@chosen = cook}
    >
      <Portrait cook={cook} mood={@mood}/>
      <span><b>{cook.label}</b><small>"{cook.talent} fast"</small></span>
    </button>
    <p class="doing">
      <span>
        {if @mood == :pleased and @activity != :home { "takes a bow" } else { doing(@activity) }}
      </span>
    </p>
    <sortable.Column board={board} index={Int(cook)} label="{cook.label}'s routine">
      view row(row) {
        <Ticket cook={cook} row={row} is_current={@current_id == row.id}/>
      }
    </sortable.Column>
    <footer>
      if @rows.is_empty() {
        "No cards, so no work."
      } else {
        <span><Icon name={icons.repeat}/>" Repeat"</span>
        <button
          class="link"
          aria-label="Clear {cook.label}'s routine"
          on.click={game.revise(it => it.clear(cook))}
        >
          "Clear"
        </button>
      }
    </footer>
  </div>
}

view Ticket(cook: Cook, row: Row, is_current: Bool) {
  <div class="ticket at-{row.card.station.name}" class.current={is_current}>
    <Inline><CardGlyph card={row.card}/></Inline>
    <span class="words">{row.card.label}</span>
    <button
      class="plain remove"
      aria-label="Remove {row.card.label} from {cook.label}"
      on.click={game.revise(it => it.remove(cook, row.id))}
    >
      <Icon name={icons.x}/>
    </button>
  </div>
}
