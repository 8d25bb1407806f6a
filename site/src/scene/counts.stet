// A phone draws the picture too small for its counts to be read, so there they stand just under it.
import ../rules/crew { Cook }
import ../rules/food { Food, Supply }
import ./glyphs { CardGlyph, Inline }
import ./room { Bowl, Jug }

pub view Counts(food: Food, bowl_size: Int) {
  <div class="counts">
    if food.supplies is :shared(supply) {
      <p><SupplyCounts supply={supply} bowl_size={bowl_size}/></p>
    } else {
      for cook in Cook.all {
        <p class={cook.name}>
          <b>{cook.label}</b>
          <SupplyCounts supply={food.supply_for(cook)} bowl_size={bowl_size}/>
        </p>
      }
    }
  </div>
}

view SupplyCounts(supply: Supply, bowl_size: Int) {
  <span>
    <Inline><CardGlyph card={:fetch_eggs}/></Inline>
    {supply.unused.with_noun("egg", "eggs")}
  </span>
  <span>
    <Inline><g transform="translate(0 9) scale(.52)"><Bowl eggs={supply.in_bowl}/></g></Inline>
    "bowl {supply.in_bowl}/{bowl_size}"
  </span>
  <span>
    <Inline><g transform="translate(-1 11) scale(.55)"><Jug eggs={supply.in_jug}/></g></Inline>
    "jug {supply.in_jug}"
  </span>
}
