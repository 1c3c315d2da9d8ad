import ./rates { learn }

const skein = SkeinId(1)

fn left(usage: Usage) -> Length { usage.left(skein, 8000, learn(usage.samples)) }

test "a skein is estimated until it's measured, and then by what that taught" {
  var usage = Usage()
  expect (usage.state(skein), left(usage)) == (:sealed, 8000)
  usage.open(skein, 8000)
  usage.spend(skein, :satin, 200)
  expect (usage.state(skein), left(usage)) == (:open, 7000)
  usage.measure(skein, 6000, true)
  expect left(usage) == 6000

  // The rate is now 3 m for 400, with the rule of thumb's meter.
  usage.spend(skein, :satin, 100)
  expect left(usage) == 5250
  usage.measure(skein, 0, true)
  expect usage.state(skein) == :used_up
  expect usage.samples.map(sample => (sample.work[:satin], Int(sample.used)))
    == [(200, 2000), (100, 6000)]
}

test "thread that went elsewhere teaches nothing" {
  var usage = Usage()
  usage.open(skein, 8000)
  usage.measure(skein, 5000, true)
  usage.spend(skein, :satin, 10)
  usage.measure(skein, 1000, false)
  expect usage.samples.is_empty() and left(usage) == 1000
}

test "a skein that outlasts its estimate counts as empty, but stays open" {
  var usage = Usage()
  usage.open(skein, 8000)
  usage.spend(skein, :satin, 5000)
  expect (usage.state(skein), left(usage)) == (:open, 0)
}

test "a skein is opened once, used only while it's open, and never grows" {
  var usage = Usage()
  expect usage.spend(skein, :satin, 1) fails :not_open
  usage.open(skein, 8000)
  expect usage.open(skein, 8000) fails :opened_twice
  expect usage.measure(skein, 8001, true) fails :longer_than_before(8000)
  usage.measure(skein, 0, true)
  expect usage.spend(skein, :satin, 1) fails :not_open
  expect usage.measure(skein, 0, true) fails :not_open
}
