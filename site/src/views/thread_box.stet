// Every color's lots and skeins, and who they're promised to.
import ../rules/units { ColorId, LotId, SkeinId }
import ../store
import ../words
import ./buy_button { BuyButton }
import ./color_dialog { ColorDialog }
import ./floss
import ./lot_dialogs { LotDialog }
import ./parts { EditButton, Swatch }
import ./skein_row { SkeinRow }

pub view ThreadBox() {
  var is_adding = false

  <header>
    <hgroup>
      <h2>"Thread box"</h2>
      <p>"Begun motifs have first call on a skein, and then the commission that's due soonest."</p>
    </hgroup>
    <button class="primary" on.click={@is_adding = true}>"New color"</button>
  </header>
  if @is_adding { <ColorDialog id={none} on.close={@is_adding = false}/> }
  if store.diary.colors.is_empty() { <p class="empty">"There's no thread in the box yet."</p> }
  <div class="colors">
    for id in store.diary.colors.keys() key id { <ColorCard id={id}/> }
  </div>
}

view ColorCard(id: ColorId) {
  var is_editing = false

  live color = store.diary.colors[id]
  live plan = store.forecast.plans[id]
  live need = @plan.bookings.sum(booking => Int(booking.demand.need))
  live missing = @plan.bookings.sum(booking => Int(booking.missing))
  live lots = store.diary.lots.filter((_, lot) => lot.color == id).keys()

  <section class="card color" aria-label={@color.name}>
    <header>
      <h3><Swatch color={@color.swatch}/>{@color.name}</h3>
      <EditButton what={@color.name} on.click={@is_editing = true}/>
      <BuyButton color={id}/>
    </header>
    <dl class="totals">
      <div><dt>"Still needed"</dt><dd>{words.length(@need)}</dd></div>
      <div>
        <dt>"In the box"</dt><dd>{words.length(@plan.stock.sum(skein => Int(skein.left)))}</dd>
      </div>
      <div>
        <dt>"Unpromised"</dt><dd>{words.length(@plan.stock.sum(skein => Int(skein.free)))}</dd>
      </div>
      if @missing > 0 {
        <div class="short"><dt>"Not covered"</dt><dd>{words.length(@missing)}</dd></div>
      }
    </dl>
    for lot in @lots key lot { <LotSkeins id={lot}/> }
    if @lots.is_empty() {
      <p class="muted">"There are no skeins of this color yet."</p>
    }
  </section>
  if @is_editing { <ColorDialog id={id} on.close={@is_editing = false}/> }
}

view LotSkeins(id: LotId) {
  var is_editing = false

  live lot = store.diary.lots[id]
  live used_up = in_lot(store.forecast.skeins_of(@lot.color, :used_up)).size
  live in_box = in_lot(
    store.forecast.skeins_of(@lot.color, :open) + store.forecast.skeins_of(@lot.color, :sealed)
  )

  fn in_lot(skeins: [SkeinId]) -> List<SkeinId> {
    skeins.filter(skein => store.forecast.lot_of(skein) == id)
  }

  <div class="lot">
    <header>
      <h4>"Lot {@lot.label}"</h4>
      <small>
        {words.shade(@lot.shade)}
        if @used_up > 0 { " · {@used_up.with_noun("skein", "skeins")} used up" }
      </small>
      <EditButton what="lot {@lot.label}" on.click={@is_editing = true}/>
    </header>
    <ul>
      for skein in @in_box key skein {
        <SkeinRow id={skein} color={floss.tint(store.diary, @lot.color, id)}/>
      }
    </ul>
  </div>
  if @is_editing { <LotDialog id={id} on.close={@is_editing = false}/> }
}
