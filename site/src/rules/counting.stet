// Finds the commissions that are counted, when the box can't keep every patch whole.
import ./allotment { Fit }
import ./patches { Patch }
import ./sharing { Sharing }
import ./units { MotifId }

pub data Counted {
  commissions: Size = 0,         // Those of a lower rank than this are counted.
  patches: List<Patch> = [],     // Their patches, apart from the spoiled ones.
  loose: List<MotifId> = [],     // The unbegun motifs of their spoiled patches that get thread,
  left_out: List<MotifId> = [],  // and those that don't.
  fit: Fit = Map(),              // One way to keep `patches` whole and cover `loose`.
}

// Commissions are counted in order of rank, for as long as the box could keep all of their patches
// whole. `spoiled` are the patches that the second purchase names, which are left aside.
pub fn count(sharing: Sharing, spoiled: [Patch]) -> Counted {
  var counted = Counted {}
  for rank, commission in sharing.diary.queue() {
    own = sharing.patches.filter(patch => patch.commission == commission)
    if own.all(patch => sharing.unbegun_in(patch).is_empty()) { continue }
    kept = counted.patches + own.filter(patch => not spoiled.has(patch))
    counted.fit = sharing.allot(kept, motifs: counted.loose).fit() else break
    (counted.commissions, counted.patches) = (rank + 1, kept)
    counted.cover_smallest_first(
      sharing,
      own.filter(patch => spoiled.has(patch)).flat_map(patch => sharing.unbegun_in(patch)),
    )
  }

  counted
}

// The motifs of a spoiled patch come before a later commission, and if they can't all have thread,
// the smallest get it. So none that's left out could have had what goes to a later commission.
fn Counted.cover_smallest_first(edit self, sharing: Sharing, motifs: [MotifId]) {
  in_order = @loose + motifs.sorted_by(id => (sharing.need(id), Int(id)))
  var placed = @loose.size, most = in_order.size
  while placed < most {
    tried = (placed + most + 1) / 2
    match sharing.allot(@patches, motifs: in_order[..tried]).fit() {
      some(fit) => (@fit, placed) = (fit, tried)
      none => most = tried - 1
    }
  }

  @loose = in_order[..placed]
  @left_out.extend(in_order[placed..])
}
