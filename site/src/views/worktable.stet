// The main screen: one commission's design, beside the motif that's being stitched.
import locale
import ../rules/units { CommissionId }
import ../selection
import ../store
import ./cloth { Cloth }
import ./motif_panel { MotifPanel }
import ./motif_table { MotifTable }
import ./warnings { Warnings }

pub view Worktable() {
  <div class="commissions" role="group" aria-label="Commissions">
    for id in store.diary.queue() key id { <CommissionButton id={id}/> }
  </div>
  if selection.commission is some(id) { <Workspace key={id} id={id}/> }
}

view CommissionButton(id: CommissionId) {
  live commission = store.diary.commissions[id]
  live percent = store.forecast.percent_done(id)
  live short =
    store.forecast.motifs_of(id).count(motif => store.forecast.standing(motif).is_short())

  <button
    class="plain commission"
    aria-pressed={selection.commission == id}
    on.click={selection.pick_commission(id)}
  >
    <strong>{@commission.name}</strong>
    if @short > 0 { <span class="badge danger">"{@short} not covered"</span> }
    <small>
      if @commission.is_put_away { "Put away" } else { "Due {locale.date(@commission.due)}" }
      " · {@percent}% stitched"
    </small>
    <progress aria-hidden="true" max="100" value={@percent}></progress>
  </button>
}

view Workspace(id: CommissionId) {
  <div class="workspace">
    <section class="design" aria-label="Design"><Cloth commission={id}/></section>
    <div class="side">
      if selection.motif is some(motif) { <MotifPanel key={motif} id={motif}/> }
      <Warnings commission={id}/>
    </div>
    <section class="motifs card ledger" aria-label="Motifs"><MotifTable commission={id}/></section>
  </div>
}
