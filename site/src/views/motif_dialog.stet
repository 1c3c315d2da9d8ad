import colors { Color }
import unicode
import ../rules/diary { Motif, Shape, Spot }
import ../rules/edits
import ../rules/seams
import ../rules/units { ColorId, CommissionId, MotifId, Stitch, StitchCount, Strands }
import ../selection
import ../store
import ../words
import ./color_dialog { ColorDialog }
import ./floss { Embroidery }
import ./parts { FormDialog, RemoveButton }

// Changes the motif that has this id, or else adds one. Designs repeat themselves, so a new motif
// starts out like the one in the hoop.
pub view MotifDialog(commission: CommissionId, id: MotifId?, on.close) {
  var name = if id is none { "" } else { in_hoop()?.name else "" }
  var color: Int? = first_color().map(it => Int(it))
  var stitch = in_hoop()?.stitch else Stitch.satin
  var strands: Strands = in_hoop()?.strands else 2
  var stitches: Int? = in_hoop().map(motif => Int(motif.stitches))
  var shape = in_hoop()?.shape else Shape.rose
  var radius = in_hoop()?.spot.radius else 9
  var turn = if id is none { 0 } else { in_hoop()?.spot.turn else 0 }
  var corrects_entries = false
  var is_adding_color = false
  var problem: Text? = none

  live swatch = store.diary.colors.get(ColorId(@color else 0))?.swatch
  live has_entries = id is not none and store.diary.entries.any(entry => entry.event.motif() == id)

  fn filled_in() -> Motif? {
    taken = store.forecast.motifs_of(commission).map(other => store.diary.motifs[other].spot)
    place = if id is some(known) {
      store.diary.motifs[known].spot
    } else {
      seams.free_spot(taken, @radius)
    }

    if unicode.trim(@name).is_empty() or @swatch is none { return none }
    Motif {
      commission,
      name: unicode.trim(@name),
      color: ColorId(try @color),
      stitch: @stitch,
      strands: @strands,
      stitches: try StitchCount.of(try @stitches),
      shape: @shape,
      spot: Spot { ..place, radius: @radius, turn: @turn }.shifted(0, 0),
    }
  }

  fn save() {
    motif = filled_in() else {
      @problem =
        "A motif needs a name, a color, and from 1 to {units.max_stitches.with_commas()} stitches."
      return
    }

    keep(motif) catch reason {
      @problem = if reason is :more_than_remain(_) {
        "More stitches than that are already on the cloth."
      } else {
        words.refusal(store.diary, reason)
      }

      return
    }

    on.close()
  }

  fn keep(motif: Motif) {
    if id is some(known) {
      corrects = @corrects_entries
      store.change(it => edits.change_motif(edit it, known, motif, corrects))
    } else {
      selection.pick_motif(store.change(it => edits.add_motif(edit it, motif)))
    }
  }

  <FormDialog
    title={if id is none { "New motif" } else { "Edit motif" }}
    accept="Save motif"
    problem={@problem}
    on.submit={save()}
    on.close={on.close()}
  >
    <label>"Name" <input autocomplete="off" value={edit @name}/></label>
    <div class="color-row">
      <label>
        "Color"
        <select disabled={@has_entries} value={edit @color}>
          if @color is none { <option value="">"None yet"</option> }
          for choice, it in store.diary.colors key choice {
            <option value={Int(choice)}>{it.name}</option>
          }
        </select>
      </label>
      <button type="button" disabled={@has_entries} on.click={@is_adding_color = true}>
        "New color…"
      </button>
    </div>
    <div class="fields">
      <label>
        "Stitch"
        <select value={edit @stitch}>
          for choice in Stitch.all { <option value={choice.name}>{choice.label}</option> }
        </select>
      </label>
      <label>
        "Strands"
        <select value={edit @strands}>
          for choice in 1..=6 { <option value={choice}>"{choice}"</option> }
        </select>
      </label>
      <label>"Stitches in all" <input inputmode="numeric" value={edit @stitches}/></label>
    </div>
    if @has_entries {
      <small>"A change of stitch or strands applies to the stitches that are still to do."</small>
      <label>
        <input type="checkbox" checked={edit @corrects_entries}/>
        "The earlier entries were wrong too, so give them this stitch and these strands"
      </label>
    }
    <ShapeField shape={edit @shape} color={@swatch else colors.rgb(0x9a, 0x88, 0x70)} turn={@turn}/>
    <div class="fields">
      <label>"Size" <input type="range" min="2" max="30" value={edit @radius}/></label>
      <label>"Turn" <input type="range" min="-180" max="180" step="5" value={edit @turn}/></label>
    </div>
    view other_buttons() {
      if id is some(known) {
        <RemoveButton on.click={store.change(it => edits.remove_motif(edit it, known))}/>
      }
    }
  </FormDialog>
  if @is_adding_color {
    <ColorDialog id={none} on.add={@color = Int(value)} on.close={@is_adding_color = false}/>
  }
}

fn in_hoop() -> Motif? { store.diary.motifs.get(try selection.motif) }

fn first_color() -> ColorId? {
  if in_hoop() is some(motif) { motif.color } else { store.diary.colors.keys().first() }
}

view ShapeField(edit shape: Shape, color: Color, turn: Int) {
  <fieldset class="tiles shapes">
    <legend>"Draw it as"</legend>
    for choice in Shape.all {
      <label>
        <input
          type="radio"
          name="shape"
          aria-label={choice.name}
          checked={@shape == choice}
          on.change={@shape = choice}
        />
        <svg viewBox="-10 -10 20 20" aria-hidden="true">
          <g transform="rotate({turn})">
            <Embroidery shape={choice} radius={9} color={color} done={1} total={1}/>
          </g>
        </svg>
      </label>
    }
  </fieldset>
}
