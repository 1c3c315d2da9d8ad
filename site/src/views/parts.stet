// Small pieces that several screens share.
import colors { Color }
import ../rules/forecast { Standing }
import ../store
import ../words

pub view Swatch(color: Color) {
  <span class="swatch" style.background-color={color}></span>
}

pub view StandingBadge(standing: Standing) {
  <span
    class="badge standing"
    class.danger={standing.is_short()}
    class.success={standing is :finished(_)}
  >
    {words.standing(store.diary, standing)}
  </span>
}
