// A commission's design, drawn as it stands on the cloth.
import ../rules/diary { Spot, cloth_height, cloth_width }
import ../rules/units { CommissionId, MotifId }
import ../selection
import ../store
import ./floss { Embroidery }
import ./lot_tags { LotTags }

pub view Cloth(commission: CommissionId) {
  live motifs = store.forecast.motifs_of(commission)

  <div class="cloth">
    <svg viewBox="0 0 {cloth_width} {cloth_height}" role="group" aria-label="The cloth">
      if selection.motif is some(id) { <Hoop spot={store.diary.motifs[id].spot}/> }
      for id in @motifs key id { <Piece id={id}/> }
      <LotTags commission={commission}/>
    </svg>
  </div>
}

view Piece(id: MotifId) {
  live motif = store.diary.motifs[id]

  <g
    class="motif"
    role="button"
    tabindex="0"
    aria-label="{@motif.name} on the cloth"
    aria-pressed={selection.motif == id}
    transform="translate({@motif.spot.x} {@motif.spot.y})"
    on.click={selection.pick_motif(id)}
    on.keydown.enter={selection.pick_motif(id)}
    on.keydown.space.prevent={selection.pick_motif(id)}
  >
    <circle class="reach" r={@motif.spot.radius}/>
    <g transform="rotate({@motif.spot.turn})">
      <Embroidery
        shape={@motif.shape}
        radius={@motif.spot.radius}
        color={floss.tint(store.diary, @motif.color, store.forecast.standing(id).lot())}
        done={store.forecast.done(id)}
        total={@motif.stitches}
      />
    </g>
  </g>
}

// A wooden hoop marks the motif that's selected.
view Hoop(spot: Spot) {
  live reach = F64(spot.radius) + 2.0

  <g class="hoop" transform="translate({spot.x} {spot.y})">
    <circle class="outer-ring" r={@reach}/>
    <circle class="inner-ring" r={@reach - 0.55}/>
    <rect x="-1.5" y={-@reach - 1.7} width="3" height="1.3" rx="0.4"/>
  </g>
}
