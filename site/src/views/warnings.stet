// Looking ahead: where a design changes lot, which motifs of any design aren't covered, and what to
// buy for either.
import icons { Icon }
import locale
import ../rules/advice { LotChange, LotGroup, Shortage }
import ../rules/shopping { Item }
import ../rules/units { ColorId, CommissionId, MotifId }
import ../selection
import ../store
import ../words
import ./buy_button { BuyButton }
import ./floss
import ./parts { Swatch }
import ./purchases { Purchases }

pub view Warnings(commission: CommissionId) {
  live changes = advice.lot_changes(store.forecast, commission)
  live shortages = advice.shortages(store.forecast)
  live items = shopping.list(store.forecast)
  live hiding = @items.filter(
    item => item.split.any(patch => patch.commission == commission)
      and not @shortages.any(it => it.color == item.color)
  )

  <section class="warnings" aria-label="Looking ahead">
    <h2>"Looking ahead"</h2>
    if store.diary.commissions[commission].is_put_away {
      <p class="muted">"This commission is put away, so no thread is kept for it."</p>
    }
    for change in @changes key change.color { <LotChangeCard change={change}/> }
    for item in @hiding key item.color {
      <article class="hiding">
        <h3>"More {store.diary.colors[item.color].name} could hide a change"</h3>
        <Purchases item={item}/>
      </article>
    }
    for shortage in @shortages key shortage.color {
      <ShortageCard shortage={shortage} items={@items}/>
    }
    if advice.is_all_clear(store.forecast, commission) {
      <p class="all-clear">
        <Icon name={icons.check}/>
        "No change of lot lies ahead in this design, and every motif is covered."
      </p>
    }
  </section>
}

view LotChangeCard(change: LotChange) {
  live pair = words.motifs(store.diary, [change.nearest.0, change.nearest.1])

  <article class="lot-change" class.shows={change.spacing != :apart}>
    <h3>"{store.diary.colors[change.color].name} changes lot"</h3>
    <dl>
      for group in change.groups key group.lot { <Group color={change.color} group={group}/> }
    </dl>
    <p>
      match change.spacing {
        :apart => "It should be hard to see. The nearest two, {@pair}, are well apart."
        :close => "It may show, since {@pair} are close."
        :touching => "It's likely to show, since {@pair} touch."
      }
    </p>
  </article>
}

view Group(color: ColorId, group: LotGroup) {
  <dt>
    <Swatch color={floss.tint(store.diary, color, group.lot)}/>
    if group.lot is some(id) { {words.capitalized(words.lot(store.diary, id))} } else { "To buy" }
  </dt>
  <dd>{words.motifs(store.diary, group.motifs)}</dd>
}

view ShortageCard(shortage: Shortage, items: [Item]) {
  live first_due =
    shortage.motifs.map(id => store.diary.commissions[store.diary.motifs[id].commission].due).min()
  live lasts_until = advice.lasts_until(store.forecast, shortage.color, store.today)

  <article class="shortage">
    <h3>"{store.diary.colors[shortage.color].name} runs short"</h3>
    <ul>
      for id in shortage.motifs key id { <ShortMotif id={id}/> }
    </ul>
    // A date that's after the work is due would only tell her to wait too long.
    if shortage.uncovered_need > 0
        and @lasts_until is some(day)
        and @first_due is some(due)
        and store.today < day <= due {
      <p>
        "At your recent pace, what's planned lasts until about {locale.date(day, :month_and_day)}."
      </p>
    }
    <div><BuyButton color={shortage.color}/></div>
    if items.first_where(it => it.color == shortage.color) is some(item) {
      <Purchases item={item}/>
    }
  </article>
}

view ShortMotif(id: MotifId) {
  live motif = store.diary.motifs[id]

  <li>
    <button class="link" aria-label="Show {@motif.name}" on.click={selection.pick_motif(id)}>
      {@motif.name}
    </button>
    " ({store.diary.commissions[@motif.commission].name}) "
    match store.forecast.standing(id) {
      :stranded(
        lot, missing,
      ) => "is begun in {words.lot(store.diary, lot)}, which is {words.length(missing)} short. Measure to be sure. Then find more of that lot, or unpick it and begin again in another."
      :uncovered(need) => "needs {words.length(need)}, and no one lot has that to spare."
      else => ""
    }
  </li>
}
