// The Add skeins button, and the dialog that it opens.
import ../rules/diary { Lot }
import ../rules/edits
import ../rules/units { ColorId }
import ../shopping_words { Amount }
import ../store
import ../words
import ./lot_fields { JoinOrShade, LotNumberField }
import ./meters { Meters, bad_skein_length, to_meters, to_skein_length }
import ./parts { FormDialog }

const max_skeins_at_once = 100

// With an amount from the shopping list, the dialog opens filled in.
pub view BuyButton(color: ColorId, amount: Amount? = none) {
  var is_buying = false

  live text: Text = if amount is some(it) { "Add {words.skeins(it.skeins)}" } else { "Add skeins" }
  live source: Text = if amount is some(it) {
    " from {shopping_words.source(store.diary, it)}"
  } else {
    ""
  }

  <button
    class="small"
    aria-label="{@text} of {store.diary.colors[color].name}{@source}"
    on.click={@is_buying = true}
  >
    {@text}
  </button>
  if @is_buying {
    <BuyDialog color={color} amount={amount} on.close={@is_buying = false}/>
  }
}

view BuyDialog(color: ColorId, amount: Amount?, on.close) {
  var typed = Lot {
    color,
    label: if amount?.lot is some(id) { store.diary.lots[id].label } else { "" },
    shade: 0,
  }

  var count: Int? = amount?.skeins else 1
  var meters: Meters? = to_meters(store.diary.colors[color].sold_in)
  var problem: Text? = none

  fn save() {
    lot = lot_fields.filled_in(@typed) else {
      @problem = lot_fields.no_lot
      return
    }

    skeins = @count else 0
    if not (1 <= skeins <= max_skeins_at_once) {
      @problem = "Add from 1 to {max_skeins_at_once} skeins at a time."
    } else if to_skein_length(@meters) is some(length) {
      store.change(it => edits.buy(edit it, lot, skeins, length))
      on.close()
    } else {
      @problem = bad_skein_length
    }
  }

  <FormDialog
    title="Add skeins of {store.diary.colors[color].name}"
    accept="Add to the box"
    problem={@problem}
    on.submit={save()}
    on.close={on.close()}
  >
    <div class="fields">
      <LotNumberField typed={edit @typed}/>
      <label>"Skeins" <input inputmode="numeric" value={edit @count}/></label>
      <label>"Meters each" <input inputmode="decimal" value={edit @meters}/></label>
    </div>
    <JoinOrShade typed={edit @typed}>
      view joining(known) { "These will join {words.lot(store.diary, known)}." }
    </JoinOrShade>
  </FormDialog>
}
