// The ways in which the page's tests open the game, get around it and read it back.
import test_tabs { BrowserTab, css, open_tab, role }
import ./rules/cards { Card }
import ./rules/crew { Cook }
import ./rules/days { Day }

// Each has a browser of its own, which has no saved routines to ask about.
pub fn ending_of(day: Day, code: Str) -> BrowserTab {
  tab = open_tab("/?day={day.name}&plan={code}", browser: "{day.name} {code}")
  tab.click("Skip to the end")
  tab
}

pub fn managers_ending(day: Day) -> BrowserTab { ending_of(day, day.managers_plan().code()) }

pub fn open_saved_game(text: Str) -> BrowserTab {
  tab = open_tab("/")
  tab.store(:local, "omelets", text)
  tab.reload()
  tab
}

fn day_selector(day: Day) -> Text { "[role=tab]:nth-child({Int(day) + 1})" }

pub fn look_at(tab: BrowserTab, day: Day) { tab.click(css(day_selector(day))) }

pub fn stars_by_day(tab: BrowserTab) -> List<Int> {
  Day.all.map(day => tab.count(css("{day_selector(day)} .earned")))
}

// The good omelets, minutes and cards on the scoreboard.
pub fn shown_score(tab: BrowserTab) -> List<Text> { tab.texts(css(".figure b")) }

pub fn shown_bests(tab: BrowserTab) -> List<Text> { tab.texts(css(".figure small")) }

pub const minutes_button = role(:button, "Bring back the routines with the fewest minutes")
pub const cards_button = role(:button, "Bring back the routines with the fewest cards")

pub fn best_buttons(tab: BrowserTab) -> (Bool, Bool) {
  (tab.is_visible(minutes_button), tab.is_visible(cards_button))
}

pub fn brought_back(tab: BrowserTab, button: Str) -> Text {
  tab.click(button)
  shown_code(tab)
}

pub fn shown_cards(tab: BrowserTab, cook: Cook) -> List<Text> {
  tab.texts(css(".routine.{cook.name} .words"))
}

// All three routines, written as in a link.
pub fn shown_code(tab: BrowserTab) -> Text {
  Cook.all.map(cook => shown_cards(tab, cook).map(letter_for).join("")).join("-")
}

fn letter_for(label: Text) -> Text {
  card = Card.all.first_where(it => it.label == label) else panic("it's a card")
  "{card.letter}"
}

pub fn undo_and_redo(tab: BrowserTab) -> (Bool, Bool) {
  (tab.is_enabled("Undo"), tab.is_enabled("Redo"))
}

// The words of each notice, without its button.
pub fn notices(tab: BrowserTab) -> List<Text> {
  tab.texts(css(".toast")).map(notice => notice.replace(" ×", ""))
}

// The tables of waits and of eggs both have five columns, which this joins with spaces.
pub fn table_rows(tab: BrowserTab, panel: Str) -> List<Text> {
  tab.texts(css("{panel} tbody tr > *")).chunks(5).map(row => row.join(" "))
}
