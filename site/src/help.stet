// The rules, as the player needs to know them.
import icons { Icon }
import widgets/dialog
import widgets/shortcuts
import ./keys
import ./rules/cards { Card, ticks_for }
import ./rules/crew { Cook }
import ./scene/glyphs { CardGlyph, Inline }
import ./wording { instructions, minutes }

pub view Help() {
  var is_open = false

  <button class="opener" on.click={@is_open = true}>
    <Icon name={icons.book_open}/>"How to play"
  </button>
  if @is_open {
    <dialog.Dialog class="help" aria-label="How to play" on.close={@is_open = false}>
      <header>
        <h2>"House rules"</h2>
        <button class="primary" on.click={@is_open = false}>"Got it"</button>
      </header>
      <Basics/>
      <h3>"The cards"</h3>
      <CardGuide/>
      <h3>"Keys"</h3>
      <shortcuts.Sheet commands={keys.commands}/>
    </dialog.Dialog>
  }
}

view Basics() {
  <ul>
    <li>
      <b>"Cooks do just what their cards say,"</b>
      " top to bottom, over and over. If a card can't be done, they walk to it anyway, shrug, and go on."
    </li>
    <li>
      <b>"An omelet is two eggs,"</b>
      " fetched, cracked, whisked, cooked and served. On weekdays the bowl and the jug are shared, so one cook can finish what another began."
    </li>
    <li>
      <b>"At the weekend, every cook is on their own,"</b>
      " with their own carton, bowl and jug. A cook whose own is empty shrugs, however much the others have. The pans, whisk and aisle are still shared."
    </li>
    <li>
      <b>"A pan or the whisk is yours"</b>
      " from Fetch until Wash. Then it goes to whoever has waited longest. So does the aisle, which fits one. Ties go to Dot, and then Gus."
    </li>
    <li>
      <b>"A circle is the smallest group of cooks who wait only on each other,"</b>
      " and they never get out. A cook who waits for any pan is waiting on both holders, and either can free them."
    </li>
    <li>
      <b>"A cook who's out of eggs can go home,"</b>
      " if they have the card for it and have washed up. That gets them out of the others' way, but their cards still count. Service ends once everyone with cards has gone."
    </li>
    <li>
      <b>"Eggs keep cooking,"</b>
      " attended or otherwise. Serve them while the gauge is in the green."
    </li>
    <li>
      <b>"Stars are for services that feed all forty."</b>
      " The quick one and the thrifty one needn't be the same, and the button beside each best brings back the routines that earned it."
    </li>
  </ul>
}

view CardGuide() {
  <dl class="cards">
    for card in Card.all {
      <dt><Inline><CardGlyph card={card}/></Inline> " {card.label}"</dt>
      <dd>"{instructions(card)} " <small>{timing(card)}</small></dd>
    }
  </dl>
}

fn timing(card: Card) -> Text {
  usual = Cook.all.map(cook => ticks_for(card, cook)).max() else panic("there are cooks")
  expert =
    Cook.all.first_where(cook => ticks_for(card, cook) < usual) else return "{minutes(usual)} min"
  "{minutes(usual)} min, or {minutes(ticks_for(card, expert))} for {expert.label}"
}
