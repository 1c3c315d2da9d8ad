fn sample(work: List<(Stitch, Int)>, used: Length) -> Sample {
  Sample { work: Map.of_pairs(work), used }
}

test "the rule of thumb holds for a stitch that no sample has" {
  expect learn([]).of(:satin) == Lesson { rate: 5000, evidence: 0 }
  expect learn([sample([(:satin, 1000)], 8000)]).of(:stem) == Lesson { rate: 2000, evidence: 0 }
}

test "one skein moves a rate most of the way" {
  // The rule of thumb adds 200 stitches and a meter, which makes 9 m for 1,200.
  expect learn([sample([(:satin, 1000)], 8000)]).of(:satin) == Lesson { rate: 7500, evidence: 8000 }
}

test "two kinds of stitch are told apart though every skein went on both" {
  // Satin really takes 8 mm and stem 1 mm, so each errs the other way from its rule of thumb.
  var samples = List<Sample>()
  for _ in 0..20 {
    samples.push(sample([(:satin, 900), (:stem, 800)], 8000))
    samples.push(sample([(:satin, 300), (:stem, 5600)], 8000))
  }

  rates = learn(samples)

  // The rules of thumb still pull a little. These figures come from Newton's method.
  expect (rates.of(:satin).rate, rates.of(:stem).rate) == (7939, 1011)
}

test "a rate lies between the rule of thumb and what was seen" (
  stitch: Stitch,
  count: u16,
  used: u16,
) {
  amount = Int(count) + 1
  seen = Int(used) * 1000 / amount
  rate = learn([sample([(stitch, amount)], used)]).of(stitch).rate
  expect min(seen, stitch.usual_rate) <= rate <= max(seen + 1, stitch.usual_rate)
}

test "a length adds up each kind's share, and rounds up" {
  expect learn([]).length_of(Map.of_pairs([(Stitch.satin, 10), (:back, 1)])) == 52
}
