// The commission and the motif that are on the worktable. If the one that was picked goes away, as
// it can by Undo or in another tab, a sensible one takes its place.
import ./rules/units { CommissionId, MotifId }
import ./store

var picked_commission: CommissionId? = none
var picked_motif: MotifId? = none

pub live commission = if @picked_commission is some(id) and store.diary.commissions.has(id) {
  some(id)
} else {
  store.diary.queue().first()
}

pub live motif = if @commission is some(id) { motif_in(id) } else { none }

fn motif_in(commission: CommissionId) -> MotifId? {
  motifs = store.forecast.motifs_of(commission)
  if @picked_motif is some(id) and motifs.has(id) { return id }
  latest =
    store.diary.entries.filter_map(entry => entry.event.motif()).last_where(id => motifs.has(id))
  if latest is some(id) { id } else { motifs.first() }
}

// Until she picks something, the worktable follows the diary. This stops it where it is.
pub fn hold() { (@picked_commission, @picked_motif) = (@commission, @motif) }

pub fn pick_commission(id: CommissionId) { @picked_commission = id }

pub fn pick_motif(id: MotifId) {
  @picked_commission = store.diary.motifs.get(id)?.commission
  @picked_motif = id
}
