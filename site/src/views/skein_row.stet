// One skein, drawn to the length that's left of it.
import colors { Color }
import icons { Icon }
import widgets/toasts
import ../rules/edits
import ../rules/units { SkeinId }
import ../store
import ../words
import ./lot_dialogs { ChangeLotDialog }
import ./skein_dialogs { MeasureDialog, OpenDialog }

pub view SkeinRow(id: SkeinId, color: Color) {
  var is_opening = false
  var is_measuring = false
  var is_changing_lot = false

  live name = words.skein(store.diary, id)
  live is_open = store.forecast.estimate.tally.usage.state(id) == :open
  live left = store.forecast.left(id)
  live promises = store.forecast.promises(id)
  live free = @left - @promises.sum(promise => promise.1)

  fn percent(length: Int) -> F64 { F64(length) * 100.0 / F64(store.diary.skeins[id].length) }

  fn remove(skein: SkeinId) {
    store.change(it => edits.remove_skein(edit it, skein)) catch _ {
      toasts.show("That skein is in the diary, so it can't be removed.", kind: :error)
    }
  }

  <li class="skein">
    <div class="name">
      <b>"Skein {words.skein_number(store.diary, id)}"</b>
      <small>
        if @is_open { "about {words.length(@left)}" } else { "sealed, {words.length(@left)}" }
      </small>
    </div>
    <div class="hank" class.sealed={not @is_open} aria-hidden="true">
      for (commission, length) in @promises key commission {
        <span
          class="promised"
          style.width="{percent(length)}%"
          style.background-color={color}
        ></span>
      }
      if @free > 0 {
        <span class="free" style.width="{percent(@free)}%" style.background-color={color}></span>
      }
    </div>
    <small class="shares">
      for (commission, length) in @promises key commission {
        <span>"{store.diary.commissions[commission].name} {words.length(length)}"</span>
      }
      if @free > 0 {
        <span class="muted">"Unpromised {words.length(@free)}"</span>
      }
      if @left == 0 { "By the log it's empty. Measure it to be sure." }
    </small>
    <div class="actions">
      <button class="small" aria-label="Change lot of {@name}" on.click={@is_changing_lot = true}>
        "Change lot"
      </button>
      if @is_open {
        <button class="small" aria-label="Measure {@name}" on.click={@is_measuring = true}>
          "Measure"
        </button>
      } else {
        <button class="small" aria-label="Open {@name}" on.click={@is_opening = true}>
          "Open"
        </button>
        <button
          class="small ghost icon"
          aria-label="Remove {@name}"
          data-tip="Remove"
          on.click={remove(id)}
        >
          <Icon name={icons.x}/>
        </button>
      }
    </div>
    if @is_opening {
      <OpenDialog sealed={[id]} suggested={id} on.close={@is_opening = false}/>
    }
    if @is_measuring {
      <MeasureDialog skein={id} on.close={@is_measuring = false}/>
    }
    if @is_changing_lot {
      <ChangeLotDialog skein={id} on.close={@is_changing_lot = false}/>
    }
  </li>
}
