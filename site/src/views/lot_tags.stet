// The marks that the plan leaves on the cloth: a tag on each motif whose lot matters, and a line
// across each color's most visible change that's still to come.
import ../rules/advice { LotChange }
import ../rules/diary { cloth_height, cloth_width }
import ../rules/units { CommissionId, MotifId }
import ../store

pub view LotTags(commission: CommissionId) {
  live changes = advice.lot_changes(store.forecast, commission)

  <g class="marks" aria-hidden="true">
    for change in @changes key change.color { <Seam change={change}/> }
    for id in store.forecast.motifs_of(commission) key id {
      is_changing = @changes.any(change => change.color == store.diary.motifs[id].color)
      if is_changing or store.forecast.standing(id).is_short() { <Tag id={id}/> }
    }
  </g>
}

view Seam(change: LotChange) {
  live from = store.diary.motifs[change.nearest.0].spot
  live to = store.diary.motifs[change.nearest.1].spot
  live distance = F64(@to.x - @from.x).hypot(F64(@to.y - @from.y))
  live angle = F64(@to.y - @from.y).atan2(F64(@to.x - @from.x)).to_degrees()

  <line
    class="seam"
    transform="translate({@from.x} {@from.y}) rotate({@angle})"
    x1={@from.radius}
    x2={@distance - F64(@to.radius)}
  />
}

view Tag(id: MotifId) {
  live spot = store.diary.motifs[id].spot
  live standing = store.forecast.standing(id)
  live label = if @standing.lot() is some(lot) {
    store.diary.lots[lot].label.first_bytes(14)
  } else {
    "to buy"
  }

  live text = if @standing is :stranded(_, _) { "{@label} short" } else { copy @label }
  live half_width = 1.2 + F64(@text.char_count()) * 0.62
  live x = F64(@spot.x).clamp(@half_width, F64(cloth_width) - @half_width)
  live y = min(@spot.y + @spot.radius - 1, cloth_height - 2)

  <g class="tag" class.short={@standing.is_short()} transform="translate({@x} {@y})">
    <rect x={-@half_width} y="-1.6" width={@half_width * 2.0} height="3.2" rx="0.8"/>
    <text y="0.72">{@text}</text>
  </g>
}
