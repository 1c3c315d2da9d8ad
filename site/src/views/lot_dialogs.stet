// Mending a lot's number: for the whole lot, or for one skein that's filed under it.
import widgets/toasts
import ../rules/diary { Lot }
import ../rules/edits
import ../rules/units { LotId, SkeinId }
import ../store
import ../words
import ./lot_fields { JoinOrShade, LotNumberField }
import ./parts { FormDialog, RemoveButton }

pub view LotDialog(id: LotId, on.close) {
  var typed = store.diary.lots[id]
  var problem: Text? = none

  fn save(edited: LotId) {
    lot = lot_fields.filled_in(@typed) else {
      @problem = "Give the lot a number."
      return
    }

    store.change(it => edits.edit_lot(edit it, edited, lot.label, lot.shade))
    on.close()
  }

  fn remove(removed: LotId) {
    store.change(it => edits.remove_lot(edit it, removed)) catch _ {
      @problem = "A skein of this lot has been opened, so it has to stay."
    }
  }

  <FormDialog
    title="Edit lot"
    accept="Save lot"
    problem={@problem}
    on.submit={save(id)}
    on.close={on.close()}
  >
    <LotNumberField typed={edit @typed}/>
    <JoinOrShade typed={edit @typed} edited={id}>
      view joining(known) {
        "All of this lot's skeins will join {words.lot(store.diary, known)}, with their stitches, and {words.lot(store.diary, id)} will go."
      }
    </JoinOrShade>
    view other_buttons() { <RemoveButton on.click={remove(id)}/> }
  </FormDialog>
}

pub view ChangeLotDialog(skein: SkeinId, on.close) {
  var typed = Lot { ..store.diary.lots[store.forecast.lot_of(skein)], shade: 0 }
  var problem: Text? = none

  live own_lot = store.forecast.lot_of(skein)

  fn save(id: SkeinId) {
    lot = lot_fields.filled_in(@typed) else {
      @problem = lot_fields.no_lot
      return
    }

    was = words.skein(store.diary, id)
    store.change(it => edits.change_lot(edit it, id, lot.label, lot.shade)) catch reason {
      @problem = words.refused_lot_change(store.diary, reason)
      return
    }

    now = words.skein(store.diary, id)
    if now != was { toasts.show("{words.capitalized(was)} is now {now}.") }
    on.close()
  }

  <FormDialog
    title="Change the lot of {words.skein(store.diary, skein)}"
    accept="Save"
    problem={@problem}
    on.submit={save(skein)}
    on.close={on.close()}
  >
    <p class="muted">
      "It will count as having been of that lot all along, and so will any stitches from it."
    </p>
    <LotNumberField typed={edit @typed}/>
    <JoinOrShade typed={edit @typed}>
      view joining(known) {
        "It will {if known == @own_lot { "stay in" } else { "join" }} {words.lot(store.diary, known)}."
      }
    </JoinOrShade>
  </FormDialog>
}
