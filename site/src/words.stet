// How the page words lengths, names and the state of things.
import locale
import ./rules/diary { Diary, Shade }
import ./rules/forecast { Forecast, Standing }
import ./rules/refusal { Refusal }
import ./rules/units { LotId, MotifId, SkeinId }

// A length that's more than nothing is never shown as nothing.
pub fn length(millimeters: Int) -> Text {
  if millimeters == 0 { return "0 m" }
  if millimeters < 995 { return "{max(1, (millimeters + 5) / 10)} cm" }
  tenths = (millimeters + 50) / 100
  "{(tenths / 10).with_commas()}.{tenths % 10} m"
}

expect [0, 1, 994, 995, 8049, 8050].map(length)
  == ["0 m", "1 cm", "99 cm", "1.0 m", "8.0 m", "8.1 m"]

// A length as it's printed on a skein's band.
pub fn exact_length(millimeters: Int) -> Text {
  var fraction = ".{(millimeters % 1000).zero_pad(3)}"
  while fraction.ends_with("0") or fraction == "." { fraction.truncate(fraction.size - 1) }
  "{(millimeters / 1000).with_commas()}{fraction} m"
}

expect [10, 8000, 8250, 10_000, 1_000_000].map(exact_length)
  == ["0.01 m", "8 m", "8.25 m", "10 m", "1,000 m"]

pub fn stitches(count: Int) -> Text {
  if count == 1 { "1 stitch" } else { "{count.with_commas()} stitches" }
}

pub fn skeins(count: Int) -> Text { count.with_noun("skein", "skeins") }

pub fn lot(diary: Diary, id: LotId) -> Text { "lot {diary.lots.get(id)?.label else "?"}" }

pub fn motifs(diary: Diary, ids: [MotifId]) -> Text {
  locale.list(ids.map(id => diary.motifs[id].name))
}

// The motifs are all of one commission.
pub fn motifs_in_commission(diary: Diary, ids: [MotifId]) -> Text {
  "{motifs(diary, ids)} ({diary.commissions[diary.motifs[ids[0]].commission].name})"
}

pub fn standing(diary: Diary, state: Standing) -> Text {
  match state {
    :finished(id) => "Finished in {lot(diary, id)}"
    :under_way(id) => "Under way in {lot(diary, id)}"
    :planned(id) => "Planned in {lot(diary, id)}"
    :stranded(id, missing) => "{length(missing)} short in {lot(diary, id)}"
    :uncovered(_) => "Not covered"
    :put_away(_) => "Put away"
  }
}

// How a first stitch would leave these motifs, some of which may be begun and short already.
pub fn left_short(forecast: Forecast, ids: [MotifId]) -> Text {
  shorter = ids.filter(id => forecast.standing(id) is :stranded(_, _))
  short = ids.filter(id => not shorter.has(id))
  var parts = List<Text>()
  if not short.is_empty() { parts.push("{motifs(forecast.diary, short)} short") }
  if not shorter.is_empty() {
    parts.push("{motifs(forecast.diary, shorter)} shorter than before")
  }

  parts.join(", and ")
}

// A lot's skeins are numbered in the order that they were added.
pub fn skein_number(diary: Diary, id: SkeinId) -> Int {
  diary.skeins.count((other, it) => it.lot == diary.skeins[id].lot and Int(other) <= Int(id))
}

pub fn skein(diary: Diary, id: SkeinId) -> Text {
  "skein {skein_number(diary, id)} of {lot(diary, diary.skeins[id].lot)}"
}

pub fn capitalized(text: Str) -> Text {
  first = text.first_bytes(1)
  "{first.upper_ascii()}{text[first.size..]}"
}

// Why an entry can't be added to the log.
pub fn refusal(diary: Diary, reason: Refusal) -> Text {
  match reason {
    :more_than_remain(count) => "This motif has only {stitches(count)} to go."
    :more_than_done(count) => "This motif has only {stitches(count)} to unpick."
    :mixes_lots(begun_in) => "This motif was begun in {lot(diary, begun_in.value_at(0))}. To change lots, unpick all of it first."
    :wrong_color => "That skein is of another color."
    :not_open => "That skein isn't open."
    :beyond_skein(share) => "Nothing was logged. Log this skein's share first, and the rest from the next. By the log, it has thread for {stitches(share)}."
    :opened_twice => "That skein has been opened already."
    :unanswered(ids) =>
      "Choose used up or still in use for {locale.list(ids.map(id => skein(diary, id)))}."
    :longer_than_before(known) => "This skein had only {length(known)}, and can't have grown."
    :missing => "Something that this needs is no longer in the diary."
  }
}

// Why an entry can't be taken out of the log.
pub fn refused_deletion(reason: Refusal) -> Str {
  match reason {
    :more_than_remain(_) => "Without that unpicking, the motif would have more stitches than its count. Delete any that were logged since, or raise the count."
    :mixes_lots(_) => "Without that unpicking, the motif would have stitches in two lots. Delete any that were logged since first."
    :missing => "Another tab has just changed the diary, so look again."
    else => "A later entry depends on that one, so delete the later one first."
  }
}

// Why a skein can't change lot.
pub fn refused_lot_change(diary: Diary, reason: Refusal) -> Text {
  :mixes_lots(mixed) = reason else return refusal(diary, reason)
  named = locale.list(mixed.keys().map(id => motifs_in_commission(diary, [id])))
  cure = if mixed.any((id, _) => diary.motifs[id].is_dropped) {
    "A motif that you've removed still counts, until its entries are deleted in the Diary."
  } else {
    "The lot can change once all of {if mixed.size == 1 { "it" } else { "each" }} is unpicked. If an entry names the wrong skein, delete that in the Diary."
  }

  "{named} would be in two lots, with stitches from both this skein and another, and a motif never mixes lots. {cure} If all of this lot's skeins have the wrong number, edit the lot instead."
}

pub table shade(value: Shade) -> Str {
  -2 => "Clearly darker"
  -1 => "A touch darker"
  0  => "True to color"
  1  => "A touch lighter"
  2  => "Clearly lighter"
}
