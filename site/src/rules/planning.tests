// The lots that the page shows for a commission that's part done, against every arrangement.
import ./arrangements {
  can_be_done, every_arrangement, expect_no_better_swap, expect_the_best, the_best,
}
import ./diary { Lot, Shade, Spot }
import ./edits { add_motif, log }
import ./fixtures {
  add_commission, banner, bare_banner, box_of, buy, draw, january, lot_a, lot_b, red, satin, sew,
  skein_a,
}
import ./forecast { Forecast }
import ./plain_counting { is_planned_whole }
import ./plain_patches { all_but, all_patches, are_whole, spoiled_or_passed_over }
import ./scoring { Job, Stitched, Supply }
import ./units { CommissionId, SkeinId }

type Small = Int where 0 <= it <= 9
type LotNumber = Int where 1 <= it <= 3

// Hundreds of stitches, which need 1.1 m each.
type Hundreds = Int where 1 <= it <= 6

data Piece { is_later: Bool, x: Small, size: Hundreds }

// Each of these has had 100 stitches. The last three have no say in the plan.
type Fate = finished | under_way | removed | put_away | blue
data Worked { piece: Piece, lot: LotNumber, fate: Fate }

// The banner was added first, but the cushion is due sooner.
const cushion = CommissionId(2)
const shelved = CommissionId(3)
const blue_skein = SkeinId(4)

// Three lots of red and one of blue, which each have one long skein open.
fn shop(shades: [Shade]) -> Diary {
  var diary = box_of([])
  _ = add_commission(edit diary, "Cushion", 10)
  _ = add_commission(edit diary, "Shelved", 5)
  diary.commissions[shelved].is_put_away = true
  blue = edits.add_color(edit diary, copy diary.colors[red])
  for at, shade in shades {
    edits.buy(edit diary, Lot { color: red, label: "R{at}", shade }, 1, 20_000)
  }

  edits.buy(edit diary, Lot { color: blue, label: "B", shade: 0 }, 1, 20_000)
  for skein in 1..=4 { log(edit diary, january(1), :opened(SkeinId(skein))) }

  diary
}

fn Piece.rank(self) -> Size {
  if @is_later { 1 } else { 0 }
}

fn Piece.motif(self, y: Int) -> Motif {
  motif = satin("Bud", @size * 100, 0, 0, commission: if @is_later { banner } else { cushion })
  Motif { ..motif, spot: Spot { x: 5 + @x * 7, y, radius: 3 } }
}

fn add_worked(edit diary: Diary, worked: Worked) {
  var motif = worked.piece.motif(54), skein = SkeinId(worked.lot)
  motif.stitches += 100
  match worked.fate {
    :finished => motif.stitches = 100
    :under_way => {}
    :removed => motif.is_dropped = true
    :put_away => motif.commission = shelved
    :blue => (motif.color, skein) = (ColorId(2), blue_skein)
  }

  id = add_motif(edit diary, motif)
  sew(edit diary, id, skein, 100)
}

fn owed(history: [Worked], lot: Int) -> Int {
  history.filter(it => it.fate == :under_way and it.lot == lot).sum(it => it.piece.size * 1100)
}

// Each lot of red is measured, and has this many lengths of 2.2 m left.
type Leftovers = [(Small, Shade); 3]

fn worked_shop(history: [Worked], leftovers: Leftovers, pieces: [Piece]) -> (Diary, List<MotifId>) {
  var diary = shop(leftovers.map(it => it.1))
  for worked in history { add_worked(edit diary, worked) }
  ids = pieces.map(piece => add_motif(edit diary, piece.motif(45)))
  for at, (size, _) in leftovers {
    log(edit diary, january(3), :measured(SkeinId(at + 1), size * 2200, false))
  }

  (diary, ids)
}

// A forecast, beside what the plain model is told of it. `ids` are the unbegun motifs, and each has
// its job.
data Example {
  forecast: Forecast,
  ids: List<MotifId>,
  jobs: List<Job>,
  stitched: List<Stitched>,
  supplies: List<Supply>,
}

fn Example.new(history: [Worked], leftovers: Leftovers, pieces: [Piece]) -> Example {
  (diary, ids) = worked_shop(history, leftovers, pieces)
  Example {
    forecast: Forecast.of(diary),
    ids,
    jobs: pieces.map(it => Job {
      rank: it.rank(),
      spots: [it.motif(45).spot],
      need: it.size * 1100,
    }),
    stitched: history.filter(it => it.fate is :finished | :under_way).map(it => Stitched {
      rank: it.piece.rank(),
      spot: it.piece.motif(54).spot,
      lot: LotId(it.lot),
    }),
    supplies: List.filled_by(3, at => Supply {
      lot: LotId(at + 1),
      shade: leftovers[at].1,
      room: max(0, leftovers[at].0 * 2200 - owed(history, at + 1)),
    }),
  }
}

fn Example.without_the_banners_jobs(self) -> Example {
  var diary = copy @forecast.diary
  diary.motifs.retain((id, motif) => motif.commission != banner or not @ids.has(id))
  Example {
    ..self,
    forecast: Forecast.of(diary),
    ids: @ids.filter(id => diary.motifs.has(id)),
    jobs: @jobs.filter(job => job.rank == 0),
  }
}

fn Example.chosen(self) -> List<Int> {
  @ids.map(id => Int(@forecast.standing(id).lot() else LotId(0)))
}

fn Example.best(self) -> List<List<Int>> {
  the_best(@jobs, @stitched, @supplies, every_arrangement(@ids.size))
}

// The arrangements that cover every motif, and keep whole each patch that can be.
fn Example.all_whole(self) -> List<List<Int>> {
  kept = all_but(@forecast, red, spoiled_or_passed_over(@forecast, red))
  every_arrangement(@ids.size).filter(
    it => not it.has(0)
      and are_whole(@forecast, kept, @ids, it)
      and can_be_done(@jobs, @supplies, it)
  )
}

// The arrangements that the rules for patches leave to choose from.
fn Example.allowed(self) -> List<List<Int>> {
  all_whole = @all_whole()
  if not all_whole.is_empty() { return all_whole }
  (counted, best) = (plain_counting.count(@forecast, red), @best())
  if best.all(it => are_whole(@forecast, counted.patches, @ids, it)) { return best }

  // wishing.tests says which counted patches it may split. What their commissions' spoiled patches
  // get is settled beforehand.
  intact = counted.patches.filter(patch => is_planned_whole(@forecast, patch))
  (settled, chosen) = (counted.aside + counted.left_out, @chosen())
  every_arrangement(@ids.size).filter(
    it => are_whole(@forecast, intact, @ids, it)
      and every at, id in @ids { not settled.has(id) or (it[at] == 0) == (chosen[at] == 0) }
  )
}

// Whether the cushion is planned just as it is `alone`, where the banner is short anyway and one of
// the best arrangements would split a patch that's then whole.
fn Example.has_cushion_planned_first(self, alone: Forecast) -> Bool {
  own = @forecast.motifs_of(cushion)
  whole = all_patches(alone, red).filter(it => own.has(it[0]) and is_planned_whole(alone, it))
  @forecast.motifs_of(banner).any(id => @forecast.standing(id).is_short())
    and own.all(id => @forecast.standing(id) == alone.standing(id))
    and @all_whole().is_empty()
    and @best().any(it => not are_whole(@forecast, whole, @ids, it))
}

fn Example.expect_the_best_allowed(self) {
  expect_the_best(@jobs, @stitched, @supplies, @chosen(), @allowed())
}

test "the motifs that aren't begun get the best lots, given what's on the cloth" (
  pieces: [Piece; 5],
  history: [Worked; 4],
  leftovers: Leftovers,
) {
  both = Example(history, leftovers, pieces)
  expect can_be_done(both.jobs, both.supplies, both.chosen())
  alone = both.without_the_banners_jobs()
  if both.has_cushion_planned_first(alone.forecast) {
    alone.expect_the_best_allowed()
  } else {
    both.expect_the_best_allowed()
  }
}

test "begun motifs lack only what their lot couldn't give them in any case" (
  pieces: [Piece; 5],
  history: [Worked; 4],
  leftovers: Leftovers,
) {
  forecast = Forecast.of(worked_shop(history, leftovers, pieces).0)
  for at, (size, _) in leftovers {
    missing = forecast.diary.motifs.keys().sum(id => {
      if forecast.standing(id) is :stranded(lot, length) and lot == LotId(at + 1) {
        length
      } else {
        0
      }
    })

    expect missing == max(0, owed(history, at + 1) - size * 2200)
  }
}

test "thirty motifs in two beds are all covered, and no swap of two would show less" {
  var diary = box_of([("A", 11)]), jobs = List<Job>(), ids = List<MotifId>()
  lighter = buy(edit diary, "B", 8000, shade: 1)
  edits.add_skeins(edit diary, lighter, 5, 8000)
  beds: List<(Int, List<Hundreds>)> = [
    (10, [4, 2, 2, 6, 4, 1, 4, 4, 4, 1]),
    (70, [5, 3, 2, 2, 4, 6, 5, 6, 5, 2, 4, 3, 4, 2, 4, 4, 6, 6, 6, 6]),
  ]
  for (left, sizes) in beds {
    for at, size in sizes {
      spot = Spot { x: left + at % 4 * 8, y: 10 + at / 4 * 8, radius: 4 }
      ids.push(add_motif(edit diary, Motif { ..satin("Bud", size * 100, 0, 0), spot }))
      jobs.push(Job { rank: 0, spots: [spot], need: size * 1100 })
    }
  }

  forecast = Forecast.of(diary)
  chosen = ids.map(id => Int(forecast.standing(id).lot() else LotId(0)))
  expect not chosen.has(0)
  supplies = [
    Supply { lot: lot_a, shade: 0, room: 88_000 },
    Supply { lot: lighter, shade: 1, room: 48_000 },
  ]
  expect_no_better_swap(jobs, [], supplies, chosen)
}

test "a patch is kept whole, though splitting it would score as less visible" {
  var diary = bare_banner(["A", "B"])
  ids = [
    ("Rose", 200, 50, 40), ("Peony", 500, 73, 40), ("Bud", 200, 26, 40), ("Star", 200, 50, 64),
  ].map(((name, stitches, x, y)) => draw(edit diary, name, stitches, x, y))
  expect ids.map(id => Forecast.of(diary).standing(id).lot()) == [some(lot_a), lot_a, lot_b, lot_b]
}

test "a tied patch gets its lot ahead of an earlier commission, once the box covers both" {
  var diary = bare_banner(["A"])
  star =
    draw(edit diary, "Star", 400, 20, 20, commission: add_commission(edit diary, "Cushion", 10))
  sew(edit diary, draw(edit diary, "Bud", 300, 20, 20), skein_a, 300)
  peony = draw(edit diary, "Peony", 400, 32, 20)
  expect [star, peony].map(id => Forecast.of(diary).standing(id))
    == [:planned(lot_a), :uncovered(4400)]
  _ = buy(edit diary, "B", 8000, shade: 1)
  expect [star, peony].map(id => Forecast.of(diary).standing(id))
    == [:planned(lot_b), :planned(lot_a)]
}

test "a patch that no lot can take whole is split, so that nothing is short" {
  var diary = bare_banner(["A", "B"])
  ids = [20, 32].map(x => draw(edit diary, "Rose", 400, x, 20))
  expect ids.map(id => Forecast.of(diary).standing(id)) == [:planned(lot_a), :planned(lot_b)]
}
