import ./rules/fixtures { january }
import ./rules/forecast { Forecast }

test "the sample shows a hidden change of lot and a motif that isn't covered" {
  forecast = Forecast.of(diary(january(8)))
  motifs = forecast.diary.motifs
  lighter = motifs.filter((id, _) => forecast.standing(id) == :planned(units.LotId(2)))
  short = motifs.filter((id, _) => forecast.standing(id).is_short())
  expect lighter.map((_, motif) => motif.name) == ["Corner bud", "Fallen bud"]
  expect short.map((_, motif) => motif.name) == ["Far star"]
  expect forecast.diary.entries.all(entry => entry.day <= january(8))
}
