// The main screen: one commission's design, beside the motif that's being stitched.
import icons { Icon }
import locale
import ../rules/units { CommissionId }
import ../selection
import ../store
import ./cloth { Cloth }
import ./commission_dialog { CommissionDialog }
import ./motif_dialog { MotifDialog }
import ./motif_panel { MotifPanel }
import ./motif_table { MotifTable }
import ./parts { EditButton }
import ./warnings { Warnings }

pub view Worktable() {
  var is_adding = false

  if selection.commission is some(chosen) {
    <div class="commissions" role="group" aria-label="Commissions">
      for id in store.diary.queue() key id { <CommissionButton id={id}/> }
      <button class="plain new-commission" on.click={@is_adding = true}>
        <Icon name={icons.plus}/>"New commission"
      </button>
    </div>
    <Workspace key={chosen} id={chosen}/>
  } else {
    <section class="card welcome">
      <img src="/icon.svg" alt=""/>
      <h2>"A clean cloth"</h2>
      <ol>
        <li>"Add a commission, and list its motifs."</li>
        <li>"Put your skeins in the thread box, with their dye lots."</li>
        <li>
          "Log as you stitch. Each skein that you use up teaches the diary how far thread goes."
        </li>
      </ol>
      <button class="primary" on.click={@is_adding = true}>"Add your first commission"</button>
    </section>
  }
  if @is_adding {
    <CommissionDialog id={none} on.close={@is_adding = false}/>
  }
}

view CommissionButton(id: CommissionId) {
  live commission = store.diary.commissions[id]
  live percent = store.forecast.percent_done(id)
  live short =
    store.forecast.motifs_of(id).count(motif => store.forecast.standing(motif).is_short())

  <button
    class="plain commission"
    aria-pressed={selection.commission == id}
    on.click={selection.pick_commission(id)}
  >
    <strong>{@commission.name}</strong>
    if @short > 0 { <span class="badge danger">"{@short} not covered"</span> }
    <small>
      if @commission.is_put_away { "Put away" } else { "Due {locale.date(@commission.due)}" }
      " · {@percent}% stitched"
    </small>
    <progress aria-hidden="true" max="100" value={@percent}></progress>
  </button>
}

view Workspace(id: CommissionId) {
  var is_editing = false
  var is_adding_motif = false

  live commission = store.diary.commissions[id]

  <div class="workspace">
    <section class="design" aria-label="Design">
      <header>
        <h2>{@commission.name}</h2>
        if not @commission.client.is_empty() {
          <span class="muted">"for {@commission.client}"</span>
        }
        <EditButton what={@commission.name} on.click={@is_editing = true}/>
        <button class="small" on.click={@is_adding_motif = true}>
          <Icon name={icons.plus}/>"Add a motif"
        </button>
      </header>
      <Cloth commission={id}/>
      <small class="muted">
        "Pick a motif to log it. Drag each to where it is in your design, since a change of lot hides best across a gap."
      </small>
    </section>
    <div class="side">
      if selection.motif is some(motif) { <MotifPanel key={motif} id={motif}/> }
      <Warnings commission={id}/>
    </div>
    <section class="motifs card ledger" aria-label="Motifs"><MotifTable commission={id}/></section>
  </div>
  if @is_editing {
    <CommissionDialog id={id} on.close={@is_editing = false}/>
  }
  if @is_adding_motif {
    <MotifDialog commission={id} id={none} on.close={@is_adding_motif = false}/>
  }
}
