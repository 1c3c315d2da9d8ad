// The fields for a lot's number and shade, which Add skeins, Edit lot and Change lot share.
import unicode
import ../rules/diary { Lot }
import ../rules/units { LotId }
import ../store
import ../words
import ./floss
import ./parts { Swatch }

pub const no_lot =
  "Enter the lot number from the band. If there's none, make one up for this purchase."

// The lot to save for what's been typed, unless its number is blank.
pub fn filled_in(typed: Lot) -> Lot? {
  label = unicode.trim(typed.label)
  if label.is_empty() { none } else { Lot { ..typed, label } }
}

pub view LotNumberField(edit typed: Lot) {
  <label>"Dye lot" <input autocomplete="off" value={edit @typed.label}/></label>
}

// A number that the color has already joins that lot, which keeps its shade, so `joining` says so
// in place of the choice. A lot that's being `edited` doesn't join itself.
pub view JoinOrShade(edit typed: Lot, joining: view(LotId), edited: LotId? = none) {
  live known_lot = store.diary.find_lot(@typed.color, @typed.label)

  if @known_lot is some(known) and known != edited {
    <p class="muted" role="status">joining(known)</p>
  } else {
    <fieldset class="tiles">
      <legend>"In daylight, beside your other lots, it's"</legend>
      for choice in -2..=2 {
        <label>
          <input
            type="radio"
            name="shade"
            checked={@typed.shade == choice}
            on.change={@typed.shade = choice}
          />
          <Swatch color={floss.shaded(store.diary.colors[@typed.color].swatch, choice)}/>
          {words.shade(choice)}
        </label>
      }
    </fieldset>
  }
}
