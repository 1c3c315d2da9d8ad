import time
import unicode
import ../rules/diary { Commission }
import ../rules/edits
import ../rules/units { CommissionId }
import ../selection
import ../store
import ./parts { FormDialog, RemoveButton }

// Changes the commission that has this id, or else adds one.
pub view CommissionDialog(id: CommissionId?, on.close) {
  var name = stored(id)?.name else ""
  var client = stored(id)?.client else ""
  var due: time.Date? = if id is none { store.today.plus_months(3) } else { stored(id)?.due }
  var is_put_away = stored(id)?.is_put_away else false
  var problem: Text? = none

  fn save() {
    name_typed = unicode.trim(@name)
    if @due is some(day) and not name_typed.is_empty() {
      keep(Commission {
        name: name_typed,
        client: unicode.trim(@client),
        due: day,
        is_put_away: @is_put_away,
      })

      on.close()
    } else {
      @problem = "A commission needs a name and a due date."
    }
  }

  fn keep(commission: Commission) {
    if id is some(known) {
      store.change(it => edits.change_commission(edit it, known, commission))
      selection.pick_commission(known)
    } else {
      selection.pick_commission(store.change(it => edits.add_commission(edit it, commission)))
    }
  }

  fn remove(known: CommissionId) {
    store.change(it => edits.remove_commission(edit it, known)) catch _ {
      @problem = "Thread has gone into this commission, so it has to stay. Put it away instead."
    }
  }

  <FormDialog
    title={if id is none { "New commission" } else { "Edit commission" }}
    accept="Save commission"
    problem={@problem}
    on.submit={save()}
    on.close={on.close()}
  >
    <label>"Name" <input autocomplete="off" value={edit @name}/></label>
    <div class="fields">
      <label>"For" <input placeholder="Optional" autocomplete="off" value={edit @client}/></label>
      <label>"Due" <input type="date" value={edit @due}/></label>
    </div>
    if id is not none {
      <label>
        <input type="checkbox" checked={edit @is_put_away}/>"Put it away, and free its thread"
      </label>
    }
    view other_buttons() {
      if id is some(known) { <RemoveButton on.click={remove(known)}/> }
    }
  </FormDialog>
}

fn stored(id: CommissionId?) -> Commission? { store.diary.commissions.get(try id) }
