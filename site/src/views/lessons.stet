// What the diary has learned of how far a skein goes.
import fields
import extra/data_table { column }
import ../rules/estimate { spare_percent }
import ../rules/units { Stitch, usual_skein }
import ../store
import ../words

// `yours` and `usual` are the stitches that one skein gives.
data Row { stitch: Text, yours: Int, usual: Int, evidence: Int }

pub Row is fields.Fields

fn row_for(stitch: Stitch, strands: Int) -> Row {
  lesson = store.forecast.estimate.rates.of(stitch)
  Row {
    stitch: stitch.label,
    yours: usual_skein * 1000 / (lesson.rate * strands),
    usual: usual_skein * 1000 / (stitch.usual_rate * strands),
    evidence: lesson.evidence,
  }
}

pub view Lessons() {
  var strands = 2

  live redo_percent = store.forecast.estimate.redo_percent
  live rows = Stitch.all.map(stitch => row_for(stitch, @strands))
  live longest = @rows.map(row => max(row.yours, row.usual)).max() else 1
  live columns = [
    column("stitch", "Stitch"),
    column("yours", "Your stitches from a skein"),
    column("reach", "Against the rule of thumb", cell_class: "wide-only", has_data: false),
    column("usual", "Rule of thumb"),
    column("evidence", "Learned from"),
  ]
  live table = data_table.table(@rows, row => row.stitch, @columns)

  <header>
    <hgroup>
      <h2>"How far a skein goes"</h2>
      <p>
        "Each skein that you use up or measure moves these figures from the rule of thumb toward your own hand."
      </p>
    </hgroup>
    <label>
      "An 8 m skein, worked with"
      <select value={edit @strands}>
        for choice in 1..=6 {
          <option value={choice}>{choice.with_noun("strand", "strands")}</option>
        }
      </select>
    </label>
  </header>
  <section class="card ledger" aria-label="Stitches">
    <data_table.Table table={@table} label="Stitches from a skein">
      view cell(row, field) {
        match field {
          "stitch" => "{row.stitch}"
          "yours" => <b>{row.yours.with_commas()}</b>
          "reach" => <Reach row={row} longest={@longest}/>
          "usual" => "{row.usual.with_commas()}"
          else => if row.evidence == 0 {
            <span class="muted">"Nothing yet"</span>
          } else {
            "{words.length(row.evidence)}"
          }
        }
      }
    </data_table.Table>
  </section>
  <section class="card allowance" aria-label="Allowance">
    <strong>"+{spare_percent + @redo_percent}%"</strong>
    <p>
      "Every motif's need has this much added: {spare_percent}% to spare, and {@redo_percent}% for unpicking. "
      "That's the share of your stitches that you've unpicked, up to {estimate.max_redo_percent}%."
    </p>
  </section>
}

// A thread as long as her skein goes, with a pin where the rule of thumb would end.
view Reach(row: Row, longest: Int) {
  <div class="reach" class.learned={row.evidence > 0} aria-hidden="true">
    <span class="yarn" style.width="{row.yours * 100 / longest}%"></span>
    <span class="pin" style.left="{row.usual * 100 / longest}%"></span>
  </div>
}
