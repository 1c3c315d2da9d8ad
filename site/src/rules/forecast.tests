import ./edits { attempt, log }
import ./fixtures {
  add_commission, banner, begun_rose, buy, draw, january, lot_a, one_rose, red, rose, skein_a,
}
import ./units { SkeinId }

fn need(diary: Diary) -> Int { Estimate.of(diary).need(rose, diary.motifs[rose]) }

test "a motif needs its remaining stitches, a tenth to spare, and her share of unpicking" {
  var diary = begun_rose()
  expect need(diary) == 2200
  log(edit diary, january(2), :unpicked(rose, 20))
  expect need(diary) == 2860  // That's 220 stitches and 30% more.
  log(edit diary, january(2), :unpicked(rose, 80))
  expect need(diary) == 4050  // The share for unpicking stops at 25%.
}

test "a measurement that shows heavier use can strand a motif" {
  var diary = begun_rose()
  expect Forecast.of(diary).standing(rose) == :under_way(lot_a)
  log(edit diary, january(2), :measured(skein_a, 3000, true))
  _ = buy(edit diary, "B", 20_000, shade: 1)

  // A strand of satin is now 6 m for 400, so the other 200 stitches need 6.6 m.
  expect Forecast.of(diary).standing(rose) == :stranded(lot_a, 3600)
}

test "of two commissions that want one skein, the earlier gets it, unless the other has begun" {
  var diary = one_rose()
  poppy =
    draw(edit diary, "Poppy", 600, 20, 45, commission: add_commission(edit diary, "Cushion", 10))
  expect Forecast.of(diary).standing(poppy) == :planned(lot_a)
  expect Forecast.of(diary).standing(rose) == :uncovered(3300)
  diary.entries = begun_rose().entries
  expect Forecast.of(diary).standing(poppy) == :uncovered(6600)
  diary.commissions[banner].is_put_away = true
  expect Forecast.of(diary).standing(poppy) == :planned(lot_a)
  expect Forecast.of(diary).standing(rose) == :put_away(lot_a)
}

test "of two begun motifs, the one that's due sooner has first call, however small it is" {
  var diary = begun_rose()
  cushion = add_commission(edit diary, "Cushion", 10)
  poppy = draw(edit diary, "Poppy", 200, 20, 45, commission: cushion)
  log(edit diary, january(2), :stitched(poppy, skein_a, 100, :satin, 2))
  log(edit diary, january(2), :measured(skein_a, 3000, false))
  forecast = Forecast.of(diary)
  expect (forecast.standing(poppy), forecast.standing(rose))
    == (:under_way(lot_a), :stranded(lot_a, 300))
  expect forecast.promises(skein_a) == [(cushion, 1100), (banner, 1900)]
}

test "a begun motif that its lot can finish isn't stranded by one that it can't" {
  var diary = begun_rose()
  commission = if each(true, false) { banner } else { add_commission(edit diary, "Cushion", 10) }
  peony = draw(edit diary, "Peony", 900, 80, 45, commission: commission)
  log(edit diary, january(2), :stitched(peony, skein_a, 100, :satin, 2))

  // Of the 6 m that's left, the rose needs 2.2 m and the peony 8.8 m.
  forecast = Forecast.of(diary)
  expect (forecast.standing(rose), forecast.standing(peony))
    == (:under_way(lot_a), :stranded(lot_a, 5000))
}

test "a commission that's short in any case keeps its turn" {
  var diary = begun_rose()
  log(edit diary, january(2), :measured(skein_a, 1500, false))
  new_lot = buy(edit diary, "B", 8000, shade: 1)
  peony = draw(edit diary, "Peony", 700, 80, 45)
  poppy =
    draw(edit diary, "Poppy", 700, 20, 45, commission: add_commission(edit diary, "Cushion", 30))
  forecast = Forecast.of(diary)
  expect [rose, peony, poppy].map(id => forecast.standing(id))
    == [:stranded(lot_a, 700), :planned(new_lot), :uncovered(7700)]
}

test "a commission is 100% stitched only once its last stitch is in" {
  var diary = begun_rose()
  log(edit diary, january(2), :stitched(rose, skein_a, 199, :satin, 2))
  expect Forecast.of(diary).percent_done(banner) == 99
  log(edit diary, january(2), :stitched(rose, skein_a, 1, :satin, 2))
  expect Forecast.of(diary).percent_done(banner) == 100
}

test "a motif that's finished, removed, put away or of another color leaves no other short" {
  var diary = begun_rose()
  cushion = add_commission(edit diary, "Cushion", 30)
  poppy = draw(edit diary, "Poppy", 600, 20, 45, commission: cushion)
  expect Forecast.of(diary).standing(poppy) == :uncovered(6600)
  match each("finished", "removed", "put away", "blue") {
    "finished" => diary.motifs[rose].stitches = 100
    "removed" => edits.remove_motif(edit diary, rose)
    "put away" => diary.commissions[banner].is_put_away = true
    else => {
      blue = edits.add_color(edit diary, copy diary.colors[red])
      log(edit diary, january(2), :measured(skein_a, 7000, false))
      _ = diary.entries.remove(1)  // Only a motif with no stitches can change color.
      diary.motifs[rose].color = blue
    }
  }

  forecast = Forecast.of(diary)
  expect forecast.standing(poppy) == :planned(lot_a)
  expect forecast.promises(skein_a) == [(cushion, 6600)]
}

test "an open skein is promised before a sealed one" {
  var diary = one_rose()
  edits.add_skeins(edit diary, lot_a, 1, 8000)
  log(edit diary, january(1), :opened(SkeinId(2)))
  expect Forecast.of(diary).plans[red].stock.map(skein => (Int(skein.id), Int(skein.free)))
    == [(2, 4700), (1, 8000)]
}

test "thread use goes by the strands in the needle" {
  var diary = begun_rose()
  diary.motifs[rose].strands = 3
  expect (Forecast.of(diary).left(skein_a), need(diary)) == (7000, 3300)
  log(edit diary, january(2), diary.new_stitches(rose, skein_a, 100))
  expect (Forecast.of(diary).left(skein_a), need(diary)) == (5500, 1650)
}

test "the nearer shade stands in when a lot runs out" {
  var diary = begun_rose()
  peony = draw(edit diary, "Peony", 700, 80, 45)
  pale = buy(edit diary, "B", 8000, shade: 1)
  nearer = buy(edit diary, "C", 8000, shade: 1)
  diary.lots[pale].shade = 2
  expect Forecast.of(diary).standing(peony) == :planned(nearer)
}

test "a large motif that stands apart waits, so that the thread goes where it must match" {
  var diary = begun_rose()
  stray = draw(edit diary, "Stray", 400, 100, 45)
  bud = draw(edit diary, "Bud", 300, 30, 45)
  expect Forecast.of(diary).standing(bud) == :planned(lot_a)
  expect Forecast.of(diary).standing(stray) == :uncovered(4400)
}

type Few = Int where 1 <= it <= 4

type Step =
  | draw(hundreds: Few, is_later: Bool, x: Few)
  | shop(meters: Few)
  | open(Few)
  | stitch(motif: Few, skein: Few, fifties: Few)
  | unpick(motif: Few, fifties: Few)
  | measure(skein: Few, meters: Few)

fn take_step(edit diary: Diary, step: Step) {
  day = january(3)
  match step {
    :draw(hundreds, is_later, x) => {
      commission = if is_later { CommissionId(2) } else { banner }
      _ = draw(edit diary, "Bud", hundreds * 100, x * 20, 45, commission: commission)
    }
    :shop(meters) => _ = buy(edit diary, "New", meters * 1000, shade: 1)
    :open(skein) => log(edit diary, day, :opened(SkeinId(skein)))
    :stitch(motif, skein, fifties) =>
      log(edit diary, day, :stitched(MotifId(motif), SkeinId(skein), fifties * 50, :satin, 2))
    :unpick(motif, fifties) => log(edit diary, day, :unpicked(MotifId(motif), fifties * 50))
    :measure(skein, meters) =>
      log(edit diary, day, :measured(SkeinId(skein), (meters - 1) * 1000, true))
  }
}

fn lengths_left(forecast: Forecast) -> List<Int> {
  forecast.plans[red].stock.map(skein => Int(skein.left))
}

test "whatever she does, unpicking returns nothing and a stranded motif loses no thread" (
  steps: List<Step>,
) {
  var diary = begun_rose()
  _ = add_commission(edit diary, "Cushion", 30)
  for step in steps[..min(steps.size, 20)] {
    before = Forecast.of(diary)
    attempt(edit diary, it => take_step(edit it, step)) catch _ { continue }
    after = Forecast.of(diary)
    if step is :unpick(_, _) { expect lengths_left(after) == lengths_left(before) }
    standings = diary.motifs.keys().map(id => after.standing(id))
    for standing in standings {
      if standing is :stranded(lot, _) { expect not standings.has(:planned(lot)) }
    }
  }
}
