// A commission's design, drawn as it stands on the cloth.
import page
import extra/sortable/dragging
import ../rules/diary { Spot, cloth_height, cloth_width }
import ../rules/edits
import ../rules/units { CommissionId, MotifId }
import ../selection
import ../store
import ./floss { Embroidery }
import ./lot_tags { LotTags }

pub view Cloth(commission: CommissionId) {
  // A motif that's being dragged, and where it would land. Nothing is saved until the drop.
  var held: (MotifId, Spot)? = none
  var pressed_at = (0.0, 0.0)

  // A press goes to whichever motif is drawn last. Those of one size stay in the order of adding.
  live largest_first =
    store.forecast.motifs_of(commission).sorted_by(id => -store.diary.motifs[id].spot.radius)

  live drag = dragging.drag<MotifId>(
    on.lift: lift(value),
    on.follow: follow(),
    on.drop: if @held.take() is some((id, spot)) { move(id, spot) },
    on.cancel: @held = none,
  )

  fn lift(id: MotifId) {
    selection.pick_motif(id)
    @held = (id, store.diary.motifs.get(id)?.spot else return)
    follow()
  }

  fn follow() {
    (id, _) = copy (@held else return)
    from = store.diary.motifs.get(id)?.spot else return
    scale = F64(cloth_width) / (page.rect("#cloth")?.width else return)
    across = ((@drag.pointer.x - @pressed_at.0) * scale).round().to_int_clamped(-999, 999)
    down = ((@drag.pointer.y - @pressed_at.1) * scale).round().to_int_clamped(-999, 999)
    @held = (id, from.shifted(across, down))
  }

  fn put_back() {
    @drag.stop()
    @held = none
  }

  fn shown_spot(id: MotifId) -> Spot {
    if @held is some((moving, spot)) and moving == id { spot } else { store.diary.motifs[id].spot }
  }

  <div
    class="cloth"
    on.touchmove={if @drag.is_lifted { event.prevent_default() }}
    on.keydown.escape={put_back()}
  >
    <svg id="cloth" viewBox="0 0 {cloth_width} {cloth_height}" role="group" aria-label="The cloth">
      if selection.motif is some(id) { <Hoop spot={shown_spot(id)}/> }
      for id in @largest_first key id {
        <Piece
          id={id}
          spot={shown_spot(id)}
          on.pointerdown={
            @pressed_at = (event.client_x, event.client_y)
            @drag.begin(id, event.handle)
          }
        />
      }
      if @held is none { <LotTags commission={commission}/> }
    </svg>
  </div>
}

// A key that's held down is one step for Undo, as a drag is.
fn move(id: MotifId, to: Spot, is_repeat: Bool = false) {
  store.change(it => edits.move_motif(edit it, id, to), joins_last_step: is_repeat)
}

view Piece(id: MotifId, spot: Spot, ...g) {
  live motif = store.diary.motifs[id]

  fn nudge(across: Int, down: Int, key: KeyEvent) {
    selection.pick_motif(id)
    move(id, @motif.spot.shifted(across, down), is_repeat: key.repeat)
  }

  <g
    class="motif"
    role="button"
    tabindex="0"
    aria-label="{@motif.name} on the cloth"
    aria-pressed={selection.motif == id}
    transform="translate({spot.x} {spot.y})"
    on.click={selection.pick_motif(id)}
    on.keydown.enter={selection.pick_motif(id)}
    on.keydown.space.prevent={selection.pick_motif(id)}
    on.keydown.left.prevent={nudge(-2, 0, event)}
    on.keydown.right.prevent={nudge(2, 0, event)}
    on.keydown.up.prevent={nudge(0, -2, event)}
    on.keydown.down.prevent={nudge(0, 2, event)}
    ...
  >
    <circle class="reach" r={@motif.spot.radius}/>
    <g transform="rotate({@motif.spot.turn})">
      <Embroidery
        shape={@motif.shape}
        radius={@motif.spot.radius}
        color={floss.tint(store.diary, @motif.color, store.forecast.standing(id).lot())}
        done={store.forecast.done(id)}
        total={@motif.stitches}
      />
    </g>
  </g>
}

// A wooden hoop marks the motif that's selected.
view Hoop(spot: Spot) {
  live reach = F64(spot.radius) + 2.0

  <g class="hoop" transform="translate({spot.x} {spot.y})">
    <circle class="outer-ring" r={@reach}/>
    <circle class="inner-ring" r={@reach - 0.55}/>
    <rect x="-1.5" y={-@reach - 1.7} width="3" height="1.3" rx="0.4"/>
  </g>
}
