// Opening a skein and measuring one, which are how the diary learns.
import widgets/toasts
import ../rules/diary { Event }
import ../rules/opening
import ../rules/units { Length, SkeinId }
import ../store
import ../words
import ./meters { Meters, to_length }
import ./parts { FormDialog }

pub view OpenDialog(sealed: [SkeinId], suggested: SkeinId, on.open: SkeinId, on.close) {
  var picked = Int(suggested)
  var answers = Map<SkeinId, Bool>()
  var problem: Text? = none

  live skein = if sealed.has(SkeinId(@picked)) { SkeinId(@picked) } else { suggested }
  live others = opening.others(store.forecast, @skein)

  fn answer(other: SkeinId, is_used_up: Bool) {
    @answers[other] = is_used_up
    @problem = none
  }

  fn open() {
    opened = @skein
    store.log(opening.events(store.forecast, opened, @answers)) catch reason {
      @problem = words.refusal(store.diary, reason)
      return
    }

    toasts.show("Opened {words.skein(store.diary, opened)}.")
    on.open(opened)
    on.close()
  }

  <FormDialog
    title="Open a skein"
    accept="Open it"
    problem={@problem}
    on.submit={open()}
    on.close={on.close()}
  >
    <label>
      "Skein"
      <select value={edit @picked} on.change={@problem = none}>
        for id in sealed key id {
          <option value={Int(id)}>{words.capitalized(words.skein(store.diary, id))}</option>
        }
      </select>
    </label>
    for other in @others key other {
      <UsedUpChoice
        skein={other}
        is_used_up={opening.is_used_up(store.forecast, @skein, @answers, other)}
        on.answer={answer(other, value)}
      />
    }
    if not @others.is_empty() {
      <p class="muted">
        "A used-up skein shows how far your thread goes, so log all of its stitches first."
      </p>
    }
  </FormDialog>
}

view UsedUpChoice(skein: SkeinId, is_used_up: Bool?, on.answer: Bool) {
  live name = words.capitalized(words.skein(store.diary, skein))

  <fieldset class="row">
    <legend>"{@name} (about {words.length(store.forecast.left(skein))} left)"</legend>
    for (choice, label) in [(true, "used up"), (false, "still in use")] key choice {
      <label>
        <input
          type="radio"
          name="skein-{Int(skein)}"
          aria-label="{@name} is {label}"
          checked={is_used_up == choice}
          on.change={on.answer(choice)}
        />
        {words.capitalized(label)}
      </label>
    }
  </fieldset>
}

pub view MeasureDialog(skein: SkeinId, on.close) {
  var meters: Meters? = none
  var went_elsewhere = false
  var problem: Text? = none

  fn save(measured: Length?) {
    left = measured else {
      @problem = "Enter the meters that are left, such as 2.5."
      return
    }

    store.log([Event.measured(skein, left, not @went_elsewhere)]) catch reason {
      @problem = words.refusal(store.diary, reason)
      return
    }

    toasts.show("The plan has been brought up to date.")
    on.close()
  }

  <FormDialog
    title="Measure {words.skein(store.diary, skein)}"
    accept="Save"
    problem={@problem}
    on.submit={save(to_length(@meters))}
    on.close={on.close()}
  >
    <p class="muted">
      "By the log, about {words.length(store.forecast.left(skein))} is left, with all six strands together. "
      "Log all of its stitches first, so that the diary learns the right lesson."
    </p>
    <label>
      "Meters left"
      <input inputmode="decimal" autocomplete="off" value={edit @meters}/>
    </label>
    <label>
      <input type="checkbox" checked={edit @went_elsewhere}/>
      "Some was lost or used elsewhere, so don't learn from this"
    </label>
    view other_buttons() {
      <button type="button" class="aside" on.click={save(0)}>"It's used up"</button>
    }
  </FormDialog>
}
