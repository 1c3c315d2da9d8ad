// Adding and changing colors, lots and skeins.
import colors
import unicode
import widgets/toasts
import ../rules/diary { Color, Lot, Shade, SkeinLength }
import ../rules/edits
import ../rules/units { ColorId, LotId, SkeinId }
import ../shopping_words { Amount }
import ../store
import ../words
import ./floss
import ./parts { FormDialog, RemoveButton, Swatch }
import ./skein_dialogs { Meters, to_length }

const max_skeins_at_once = 100
const no_lot = "Enter the lot number from the band. If there's none, make one up for this purchase."
const bad_length = "A skein's length has to be more than nothing, and at most 1,000 m."

fn to_skein_length(meters: Meters?) -> SkeinLength? { SkeinLength.of(try to_length(meters)) }

// Only a backup that was edited by hand has a length that isn't whole centimeters.
fn to_meters(length: SkeinLength) -> Meters { Meters.units(length.ceil_div(10)) }

// Changes the color that has this id, or else adds one.
pub view ColorDialog(id: ColorId?, on.add: ColorId, on.close) {
  var name = stored_color(id)?.name else ""
  var swatch = stored_color(id)?.swatch else colors.rgb(0x8a, 0x4f, 0x9e)
  var meters: Meters? = to_meters(stored_color(id)?.sold_in else units.usual_skein)
  var problem: Text? = none

  fn save() {
    sold_in = to_skein_length(@meters) else {
      @problem = bad_length
      return
    }

    color = Color { name: unicode.trim(@name), swatch: @swatch, sold_in }
    if color.name.is_empty() {
      @problem = "Give the color a name."
      return
    }

    if id is some(known) {
      store.change(it => edits.change_color(edit it, known, color))
    } else {
      on.add(store.change(it => edits.add_color(edit it, color)))
    }

    on.close()
  }

  fn remove(known: ColorId) {
    store.change(it => edits.remove_color(edit it, known)) catch _ {
      @problem = "A motif or a diary entry uses this color, so it has to stay."
    }
  }

  <FormDialog
    title={if id is none { "New color" } else { "Edit color" }}
    accept="Save color"
    problem={@problem}
    on.submit={save()}
    on.close={on.close()}
  >
    <div class="fields">
      <label>
        "Color name" <input placeholder="Garnet 816" autocomplete="off" value={edit @name}/>
      </label>
      <label>"Looks like" <input type="color" value={edit @swatch}/></label>
      <label>"Meters in a skein" <input inputmode="decimal" value={edit @meters}/></label>
    </div>
    view other_buttons() {
      if id is some(known) { <RemoveButton on.click={remove(known)}/> }
    }
  </FormDialog>
}

fn stored_color(id: ColorId?) -> Color? { store.diary.colors.get(try id) }

// With an amount from the shopping list, the dialog opens filled in.
pub view BuyButton(color: ColorId, amount: Amount? = none) {
  var is_buying = false

  live text: Text = if amount is some(it) { "Add {words.skeins(it.skeins)}" } else { "Add skeins" }
  live source: Text = if amount is some(it) {
    " from {shopping_words.source(store.diary, it)}"
  } else {
    ""
  }

  <button
    class="small"
    aria-label="{@text} of {store.diary.colors[color].name}{@source}"
    on.click={@is_buying = true}
  >
    {@text}
  </button>
  if @is_buying {
    <BuyDialog color={color} amount={amount} on.close={@is_buying = false}/>
  }
}

view BuyDialog(color: ColorId, amount: Amount?, on.close) {
  var label: Text = if amount?.lot is some(id) { store.diary.lots[id].label } else { "" }
  var shade: Shade = 0
  var count: Int? = amount?.skeins else 1
  var meters: Meters? = to_meters(store.diary.colors[color].sold_in)
  var problem: Text? = none

  live known_lot = store.diary.find_lot(color, @label)

  fn save() {
    lot = Lot { color, label: unicode.trim(@label), shade: @shade }
    skeins = @count else 0
    if lot.label.is_empty() {
      @problem = no_lot
    } else if not (1 <= skeins <= max_skeins_at_once) {
      @problem = "Add from 1 to {max_skeins_at_once} skeins at a time."
    } else if to_skein_length(@meters) is some(length) {
      store.change(it => edits.buy(edit it, lot, skeins, length))
      on.close()
    } else {
      @problem = bad_length
    }
  }

  <FormDialog
    title="Add skeins of {store.diary.colors[color].name}"
    accept="Add to the box"
    problem={@problem}
    on.submit={save()}
    on.close={on.close()}
  >
    <div class="fields">
      <label>"Dye lot" <input autocomplete="off" value={edit @label}/></label>
      <label>"Skeins" <input inputmode="numeric" value={edit @count}/></label>
      <label>"Meters each" <input inputmode="decimal" value={edit @meters}/></label>
    </div>
    if @known_lot is some(lot) {
      <p class="muted" role="status">"These will join {words.lot(store.diary, lot)}."</p>
    } else {
      <ShadeField color={color} shade={edit @shade}/>
    }
  </FormDialog>
}

pub view LotDialog(id: LotId, on.close) {
  var label = store.diary.lots[id].label
  var shade = store.diary.lots[id].shade
  var problem: Text? = none

  live color = store.diary.lots[id].color
  live known_lot = store.diary.find_lot(@color, @label)

  fn save() {
    (edited, typed, chosen) = (id, Text(unicode.trim(@label)), @shade)
    if typed.is_empty() {
      @problem = "Give the lot a number."
    } else {
      store.change(it => edits.edit_lot(edit it, edited, typed, chosen))
      on.close()
    }
  }

  fn remove() {
    removed = id
    store.change(it => edits.remove_lot(edit it, removed)) catch _ {
      @problem = "A skein of this lot has been opened, so it has to stay."
    }
  }

  <FormDialog
    title="Edit lot"
    accept="Save lot"
    problem={@problem}
    on.submit={save()}
    on.close={on.close()}
  >
    <label>"Dye lot" <input autocomplete="off" value={edit @label}/></label>
    if @known_lot is some(known) and known != id {
      <p class="muted" role="status">
        "All of this lot's skeins will join {words.lot(store.diary, known)}, with their stitches, and {words.lot(store.diary, id)} will go."
      </p>
    } else {
      <ShadeField color={@color} shade={edit @shade}/>
    }
    view other_buttons() { <RemoveButton on.click={remove()}/> }
  </FormDialog>
}

pub view ChangeLotDialog(skein: SkeinId, on.close) {
  var label = store.diary.lots[store.forecast.lot_of(skein)].label
  var shade: Shade = 0
  var problem: Text? = none

  live lot = store.forecast.lot_of(skein)
  live color = store.diary.lots[@lot].color
  live known_lot = store.diary.find_lot(@color, @label)

  fn save() {
    (id, typed, chosen) = (skein, Text(unicode.trim(@label)), @shade)
    if typed.is_empty() {
      @problem = no_lot
      return
    }

    was = words.skein(store.diary, id)
    store.change(it => edits.change_lot(edit it, id, typed, chosen)) catch reason {
      @problem = words.refused_lot_change(store.diary, reason)
      return
    }

    now = words.skein(store.diary, id)
    if now != was { toasts.show("{words.capitalized(was)} is now {now}.") }
    on.close()
  }

  <FormDialog
    title="Change the lot of {words.skein(store.diary, skein)}"
    accept="Save"
    problem={@problem}
    on.submit={save()}
    on.close={on.close()}
  >
    <p class="muted">
      "It will count as having been of that lot all along, and so will any stitches from it."
    </p>
    <label>"Dye lot" <input autocomplete="off" value={edit @label}/></label>
    if @known_lot is some(known) {
      <p class="muted" role="status">
        "It will {if known == @lot { "stay in" } else { "join" }} {words.lot(store.diary, known)}."
      </p>
    } else {
      <ShadeField color={@color} shade={edit @shade}/>
    }
  </FormDialog>
}

view ShadeField(color: ColorId, edit shade: Shade) {
  <fieldset class="tiles">
    <legend>"In daylight, beside your other lots, it's"</legend>
    for choice in -2..=2 {
      <label>
        <input type="radio" name="shade" checked={@shade == choice} on.change={@shade = choice}/>
        <Swatch color={floss.shaded(store.diary.colors[color].swatch, choice)}/>
        {words.shade(choice)}
      </label>
    }
  </fieldset>
}
