// Which commissions a plan would leave short of thread, and which of two plans does better.
import ./sharing { Sharing, Wishes }
import ./units { MotifId }

pub type Shortfalls { by_rank: List<Bool> }

// A commission is short if one of its motifs would wait, or is among `stranded`.
pub fn Shortfalls.new(sharing: Sharing, wishes: Wishes, stranded: [MotifId]) -> Shortfalls {
  var by_rank = List.filled(sharing.diary.commissions.size, false)
  for id in sharing.unbegun.filter(id => not wishes.has(id)) + stranded {
    by_rank[sharing.rank(id)] = true
  }

  Shortfalls { by_rank }
}

pub fn Shortfalls.is_short(self, rank: Size) -> Bool { @by_rank[rank] }

// An earlier commission outranks all the later ones together, so the first that two plans differ
// on decides between them. Lists compare in just that way, with false below true.
pub fn Shortfalls.are_no_worse_than(self, other: Shortfalls) -> Bool { @by_rank <= other.by_rank }
