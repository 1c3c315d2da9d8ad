// A design's motifs as a list, with the lot that each one is given.
import fields
import extra/data_table { column }
import ../rules/units { CommissionId, MotifId }
import ../selection
import ../store
import ../words
import ./floss
import ./parts { StandingBadge, Swatch }

data Row { id: Int, name: Text, color: Text, to_do: Int, need: Int, plan: Text }
pub Row is fields.Fields

fn row_for(id: MotifId) -> Row {
  motif = store.diary.motifs[id]
  Row {
    id: Int(id),
    name: motif.name,
    color: store.diary.colors[motif.color].name,
    to_do: store.forecast.estimate.stitches_to_do(id, motif),
    need: store.forecast.estimate.need(id, motif),
    plan: words.standing(store.diary, store.forecast.standing(id)),
  }
}

pub view MotifTable(commission: CommissionId) {
  live rows =
    store.forecast.motifs_of(commission).map(id => row_for(id)).sorted_by(row => row.to_do == 0)
  live columns = [
    column("name", "Motif"),
    column("color", "Color"),
    column("to_do", "Stitches to do"),
    column("need", "Needs"),
    column("plan", "Plan"),
  ]
  live table = data_table.table(@rows, row => "{row.id}", @columns)

  <data_table.Table table={@table} label="Motifs" empty="This design has no motifs yet.">
    view cell(row, field) {
      id = MotifId(row.id)
      motif = store.diary.motifs.get(id) else return
      standing = store.forecast.standing(id)
      match field {
        "name" => <button class="link" on.click={show(id)}>{row.name}</button>
        "color" => {
          <Swatch color={floss.tint(store.diary, motif.color, standing.lot())}/>
          {row.color}
        }
        "to_do" => "{row.to_do.with_commas()}"
        "need" => "{words.length(row.need)}"
        else => <StandingBadge standing={standing}/>
      }
    }
  </data_table.Table>
  if @table.page_count > 1 { <data_table.Footer table={@table}/> }
}

// The panel may be off the screen, so the focus goes there too.
fn show(id: MotifId) {
  selection.pick_motif(id)
  Window.focus("motif-panel")
}
