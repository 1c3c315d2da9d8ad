// The last half year as a band of cross stitch, with a cross for each day that had stitches.
import locale
import time
import ../rules/diary { Diary }
import ../rules/units { ColorId }
import ../store
import ../words

const weeks = 26

// `color` is the one that was stitched last that day.
data Day { stitches: Int, color: ColorId }

fn days_stitched(diary: Diary) -> Map<time.Date, Day> {
  var days = Map<time.Date, Day>()
  for entry in diary.entries {
    :stitched(motif, _, count, ..) = entry.event else continue
    earlier = days.get(entry.day)?.stitches else 0
    days[entry.day] = Day { stitches: earlier + count, color: diary.motifs[motif].color }
  }

  days
}

pub view Sampler() {
  live first_day = store.today.monday().plus_days(-7 * (weeks - 1)) else store.today
  live days = days_stitched(store.diary).filter((day, _) => @first_day <= day <= store.today)
  live busiest = @days.map((_, day) => day.stitches).max() else 1

  <figure class="card">
    <svg viewBox="0 -8 {weeks * 10} 78" aria-hidden="true">
      for at, date in @first_day.through(store.today) key at {
        <g transform="translate({at / 7 * 10 + 5} {at % 7 * 10 + 5})">
          if at % 7 == 0 and date.day <= 7 and at / 7 < weeks - 1 {
            <text x="-3" y="-8">{locale.month_name(date.month, short: true)}</text>
          }
          if @days.get(date) is some(day) {
            arm = 1.6 + 2.0 * F64(day.stitches) / F64(@busiest)
            <path
              d="M{-arm} {-arm}L{arm} {arm}M{arm} {-arm}L{-arm} {arm}"
              stroke={store.diary.colors[day.color].swatch}
            />
          } else {
            <circle r="0.6"/>
          }
        </g>
      }
    </svg>
    <figcaption>
      <strong>{words.stitches(@days.map((_, day) => day.stitches).sum())}</strong>
      <span>"on {@days.size.with_noun("day", "days")} in the last {weeks} weeks"</span>
    </figcaption>
  </figure>
}
