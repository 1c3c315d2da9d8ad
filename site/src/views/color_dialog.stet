import colors
import unicode
import ../rules/diary { Color }
import ../rules/edits
import ../rules/units { ColorId }
import ../store
import ./meters { Meters, bad_skein_length, to_meters, to_skein_length }
import ./parts { FormDialog, RemoveButton }

// Changes the color that has this id, or else adds one.
pub view ColorDialog(id: ColorId?, on.add: ColorId, on.close) {
  var name = stored_color(id)?.name else ""
  var swatch = stored_color(id)?.swatch else colors.rgb(0x8a, 0x4f, 0x9e)
  var meters: Meters? = to_meters(stored_color(id)?.sold_in else units.usual_skein)
  var problem: Text? = none

  fn save() {
    sold_in = to_skein_length(@meters) else {
      @problem = bad_skein_length
      return
    }

    color = Color { name: unicode.trim(@name), swatch: @swatch, sold_in }
    if color.name.is_empty() {
      @problem = "Give the color a name."
      return
    }

    if id is some(known) {
      store.change(it => edits.change_color(edit it, known, color))
    } else {
      on.add(store.change(it => edits.add_color(edit it, color)))
    }

    on.close()
  }

  fn remove(known: ColorId) {
    store.change(it => edits.remove_color(edit it, known)) catch _ {
      @problem = "A motif or a diary entry uses this color, so it has to stay."
    }
  }

  <FormDialog
    title={if id is none { "New color" } else { "Edit color" }}
    accept="Save color"
    problem={@problem}
    on.submit={save()}
    on.close={on.close()}
  >
    <div class="fields">
      <label>
        "Color name" <input placeholder="Garnet 816" autocomplete="off" value={edit @name}/>
      </label>
      <label>"Looks like" <input type="color" value={edit @swatch}/></label>
      <label>"Meters in a skein" <input inputmode="decimal" value={edit @meters}/></label>
    </div>
    view other_buttons() {
      if id is some(known) { <RemoveButton on.click={remove(known)}/> }
    }
  </FormDialog>
}

fn stored_color(id: ColorId?) -> Color? { store.diary.colors.get(try id) }
