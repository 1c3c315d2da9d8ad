// Proposes a lot for each unbegun motif of one color. `plan` keeps its rules whatever these are.
import ./allotment { Allotment, Parcel }
import ./diary { Diary }
import ./estimate { Estimate }
import ./patches
import ./plan { Demand }
import ./search { Job, Stitched, Supply }
import ./units { ColorId, LotId, MotifId }

// Patches are kept whole if the box has the thread for that. Otherwise each motif goes by itself.
pub fn find_wishes(
  diary: Diary,
  estimate: Estimate,
  color: ColorId,
  demands: [Demand],
) -> Map<MotifId, LotId> {
  whole = Allotment.of_box(diary, estimate, color, patches.of_color(diary, estimate, color))
  if whole.fit() is some(places) { return search_lots(diary, estimate, color, whole, places) }
  rooms = allotment.rooms_of(allotment.spare_by_lot(diary, estimate, color))
  parcels = demands
    .filter(demand => demand.begun_in is none)
    .map(demand => Parcel { motifs: [demand.motif], need: demand.need })
  search_lots(diary, estimate, color, Allotment { rooms, parcels }, none)
}

fn search_lots(
  diary: Diary,
  estimate: Estimate,
  color: ColorId,
  allotted: Allotment,
  known_fit: List<Size>?,
) -> Map<MotifId, LotId> {
  supplies = allotted.rooms.map((lot, room) => Supply { lot, shade: diary.lots[lot].shade, room })

  // A motif that's tied to a lot is as good as stitched in it.
  stitched = diary.motifs.filter_map((id, motif) => {
    if motif.color != color or not diary.is_wanted(motif) { return none }
    lot = estimate.tally.progress.lot(id) else try allotted.tied.get(id)
    Stitched { rank: diary.rank(motif), spot: motif.spot, lot }
  })

  jobs = allotted.parcels.map(parcel => Job {
    rank: diary.rank(diary.motifs[parcel.motifs[0]]),
    spots: parcel.motifs.map(id => diary.motifs[id].spot),
    need: parcel.need,
  })

  order = List.filled_by(jobs.size, at => at).sorted_by(at => (jobs[at].rank, -jobs[at].need))
  chosen = search.choose_lots(
    order.map(at => jobs[at]),
    stitched,
    supplies,
    known_fit: known_fit.map(places => order.map(at => places[at])),
  )

  var wishes = copy allotted.tied
  for turn, choice in chosen {
    lot = choice else continue
    for id in allotted.parcels[order[turn]].motifs { wishes[id] = lot }
  }

  wishes
}
