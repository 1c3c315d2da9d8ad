// The motif that's in the hoop.
import ../rules/units { MotifId }
import ../store
import ../words
import ./floss
import ./log_form { LogForm }
import ./motif_dialog { MotifDialog }
import ./parts { EditButton, StandingBadge, Swatch }

pub view MotifPanel(id: MotifId) {
  var is_editing = false

  live motif = store.diary.motifs[id]
  live standing = store.forecast.standing(id)
  live done = store.forecast.done(id)
  live need = store.forecast.estimate.need(id, @motif)

  <section class="card stack" id="motif-panel" tabindex="-1" aria-label="In the hoop">
    <header>
      <h2>{@motif.name}</h2>
      <EditButton what={@motif.name} on.click={@is_editing = true}/>
      <StandingBadge standing={@standing}/>
    </header>
    <p class="muted">
      <Swatch color={floss.tint(store.diary, @motif.color, @standing.lot())}/>
      "{store.diary.colors[@motif.color].name} · {@motif.stitch.label} · "
      {@motif.strands.with_noun("strand", "strands")}
    </p>
    <div>
      <p class="figures">
        <span>"{@done.with_commas()} of {words.stitches(@motif.stitches)}"</span>
        if @need > 0 { <span>"needs {words.length(@need)}"</span> }
      </p>
      <progress aria-label="Stitches done" max={@motif.stitches} value={@done}></progress>
    </div>
    if not store.diary.commissions[@motif.commission].is_put_away { <LogForm id={id}/> }
  </section>
  if @is_editing {
    <MotifDialog commission={@motif.commission} id={id} on.close={@is_editing = false}/>
  }
}
