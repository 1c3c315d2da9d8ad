// Where a sitting's stitches, or its unpicking, are written down.
import widgets/dialog
import widgets/toasts
import ../rules/diary { Event }
import ../rules/logging
import ../rules/refusal { Refusal }
import ../rules/trials
import ../rules/units { MotifId, SkeinId, StitchCount }
import ../selection
import ../store
import ../words
import ./parts { Problem }
import ./skein_dialogs { MeasureDialog, OpenDialog }

pub view LogForm(id: MotifId) {
  var count: Int? = none
  var note = ""
  var picked: SkeinId? = none
  var typed_for: SkeinId? = none  // What From showed as she typed this entry.
  var problem: Text? = none
  var is_opening = false
  var measuring: SkeinId? = none

  live color = store.diary.motifs[id].color
  live standing = store.forecast.standing(id)
  live is_finished = @standing is :finished(_)
  live is_begun = store.forecast.done(id) > 0
  live open = usable(store.forecast.skeins_of(@color, :open))
  live sealed = usable(store.forecast.skeins_of(@color, :sealed))

  live skein = if @picked is some(it) and @open.has(it) {
    some(it)
  } else if @typed_for is some(it)
      and @open.has(it)
      and store.forecast.lot_of(it) == @standing.lot() {
    some(it)
  } else {
    logging.starting_skein(store.forecast, id)
  }

  fn usable(skeins: [SkeinId]) -> List<SkeinId> {
    skeins.filter(it => not @is_begun or store.forecast.lot_of(it) == @standing.lot())
  }

  fn in_planned_lot(skeins: [SkeinId]) -> SkeinId? {
    skeins.first_where(it => store.forecast.lot_of(it) == @standing.lot())
  }

  // Until they're picked, the hoop and From follow the log, so another tab could move them
  // mid-entry.
  fn start_typing() {
    @problem = none
    @typed_for = @skein
    selection.pick_motif(id)
  }

  fn typed_count() -> StitchCount? {
    if @count is some(number) and StitchCount.of(number) is some(valid) { return valid }
    @problem = "Enter a number of stitches, from 1 to {units.max_stitches.with_commas()}."
    none
  }

  fn save(event: Event, message: Str, is_confirmed: Bool = false) {
    store.log([event], note: @note.trim(), is_confirmed: is_confirmed)
    (@count, @note, @typed_for, @problem) = (none, "", none, none)
    toasts.show(message)
  }

  fn explain(reason: Refusal) { @problem = words.refusal(store.diary, reason) }

  action stitch() {
    skip if running

    if @is_finished { return }
    made = typed_count() else return
    from = @skein else {
      @problem = "Choose or open the skein that these stitches came from."
      return
    }

    event = store.diary.new_stitches(id, from, made)
    message = "Logged {words.stitches(made)}."
    save(event, message) catch reason {
      if reason is :beyond_skein(share) and await all_came_from(from, made, share) {
        save(event, message, is_confirmed: true) catch later { explain(later) }
      } else {
        explain(reason)
      }
    }
  }

  fn unpick() {
    undone = typed_count() else return
    save(
      :unpicked(id, undone),
      "Unpicked {words.stitches(undone)}. That thread stays spent.",
    ) catch reason {
      explain(reason)
    }
  }

  <form class="log" on.submit={stitch()} on.input={start_typing()}>
    if not @is_finished {
      <SkeinChoice skeins={@open} chosen={@skein} on.pick={@picked = value}/>
      if not @is_begun { <BeforeBeginning motif={id} skein={@skein}/> }
      <div class="skein-buttons">
        <button
          type="button"
          class="small"
          disabled={@sealed.is_empty()}
          on.click={@is_opening = true}
        >
          "Open a skein…"
        </button>
        <button
          type="button"
          class="small"
          disabled={@skein is none}
          on.click={@measuring = @skein}
        >
          "Measure or use up…"
        </button>
      </div>
    }
    <div class="sitting">
      <label>"Stitches" <input inputmode="numeric" autocomplete="off" value={edit @count}/></label>
      <label>"Note" <input placeholder="Optional" autocomplete="off" value={edit @note}/></label>
    </div>
    <Problem message={@problem}/>
    <div class="buttons">
      <button class="primary" disabled={@is_finished}>"Log stitches"</button>
      <button type="button" disabled={not @is_begun} on.click={unpick()}>"Unpick"</button>
    </div>
  </form>
  if @is_opening and @sealed.first() is some(first) {
    <OpenDialog
      sealed={@sealed}
      suggested={in_planned_lot(@sealed) else first}
      on.open={(@picked, @problem) = (some(value), none)}
      on.close={@is_opening = false}
    />
  }
  if @measuring is some(it) and @open.has(it) {
    <MeasureDialog skein={it} on.close={@measuring = none}/>
  }
}

fn all_came_from(skein: SkeinId, count: StitchCount, share: Int) -> Bool {
  stitches = if count == 1 { "that stitch" } else { "all {words.stitches(count)}" }
  await dialog.confirm(
    "Did {stitches} come from {words.skein(store.diary, skein)}?",
    detail: "By the log, it has thread for {words.stitches(share)}. That's only an estimate.",
    accept: "Yes, all from it",
    decline: "No",
  )
}

view SkeinChoice(skeins: [SkeinId], chosen: SkeinId?, on.pick: SkeinId?) {
  <label>
    "From"
    <select value={chosen.map(id => Int(id))} on.change={on.pick(value.map(id => SkeinId(id)))}>
      if chosen is none {
        <option value="">
          if skeins.is_empty() { "No open skein" } else { "Choose a skein" }
        </option>
      }
      for id in skeins key id {
        <option value={Int(id)}>
          "{words.capitalized(words.skein(store.diary, id))} (about {words.length(store.forecast.left(id))} left)"
        </option>
      }
    </select>
  </label>
}

// The first stitch settles a motif's lot, so this is the last moment when a warning can help.
view BeforeBeginning(motif: MotifId, skein: SkeinId?) {
  live planned = store.forecast.standing(motif).lot()

  if skein is some(chosen) {
    is_off_plan = store.forecast.lot_of(chosen) != @planned
    harm = trials.first_stitch(store.forecast, motif, chosen, store.today)
    if is_off_plan or not harm.short.is_empty() {
      <p class="alert warning" role="status">
        if is_off_plan and @planned is some(lot) {
          "The plan has this motif in {words.lot(store.diary, lot)}. "
        }
        if harm.short.is_empty() {
          "Beginning it from this skein leaves nothing else short, but a change of lot may show more."
        } else {
          "Beginning it from this skein would leave {words.left_short(store.forecast, harm.short)}."
        }
      </p>
    }
    for patch in harm.spoiled key patch.motifs[0] {
      <p class="alert warning" role="status">
        "Beginning it from this skein would spoil {words.motifs_in_commission(store.diary, patch.motifs)}, which can still be kept in one lot."
      </p>
    }
  } else if @planned is some(lot) {
    <p class="alert" role="status">
      "Open a skein of {words.lot(store.diary, lot)} to begin this motif."
    </p>
  }
}
