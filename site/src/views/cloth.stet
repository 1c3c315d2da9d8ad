// A commission's design, drawn as it stands on the cloth.
import ../rules/diary { cloth_height, cloth_width }
import ../rules/forecast { Forecast }
import ../rules/units { CommissionId, MotifId }
import ./floss { Embroidery }

pub view Cloth(forecast: Forecast, commission: CommissionId) {
  <div class="cloth">
    <svg viewBox="0 0 {cloth_width} {cloth_height}" role="group" aria-label="The design">
      for id in forecast.motifs_of(commission) key id { <Piece forecast={forecast} id={id}/> }
    </svg>
  </div>
}

view Piece(forecast: Forecast, id: MotifId) {
  live motif = forecast.diary.motifs[id]

  <g class="motif" transform="translate({@motif.spot.x} {@motif.spot.y})" aria-label={@motif.name}>
    <g transform="rotate({@motif.spot.turn})">
      <Embroidery
        shape={@motif.shape}
        radius={@motif.spot.radius}
        color={floss.tint(forecast.diary, @motif.color, forecast.standing(id).lot())}
        done={forecast.done(id)}
        total={@motif.stitches}
      />
    </g>
  </g>
}
