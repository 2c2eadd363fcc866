// Adds a solvent by its three solubility values, or corrects or removes one.
import text_search
import unicode
import widgets/combobox { MultiSelect, Option }
import widgets/dialog
import widgets/toasts
import ../rules/names
import ../rules/painting { Outcome }
import ../rules/blend { SolventId }
import ../rules/shelf { Solvent }
import ../rules/teas { Point, Tenths }
import ../studio
import ../studio/edits
import ../wording
import ./form_dialog { FormDialog }

type Value = Decimal(1)

table Scale | label: Str                            | symbols: [Str] {
  fractions | "Teas fractions, which add up to 100" | ["fd", "fp", "fh"]
  hansen    | "Hansen parameters, in MPa½"          | ["δd", "δp", "δh"]
}

const forces = ["Dispersion", "Polar", "H-bonding"]

type Misfit { message: Text }

fn read_place(scale: Scale, values: [Value?]) -> Point {
  [d, p, h] = values.filter_map(value => Tenths.of(value?.units else -1))
    else fail Misfit { message: "Give all three values, each from 0 to 100." }
  match scale {
    :fractions => teas.from_fractions(d, p, h) else fail Misfit {
      message: "These add up to {wording.points(Int(d) + p + h)}, and Teas fractions add up to 100.",
    }
    :hansen => teas.from_hansen(d, p, h) else fail Misfit { message: "They can't all be zero." }
  }
}

fn values_of(place: Point) -> List<Value?> {
  [place.dispersion, place.polar, place.hydrogen].map(tenths => some(Value.units(tenths)))
}

// Asks first if that would relabel any trials. The result is none if she says no.
fn correct(id: SolventId, take shown: Solvent, take solvent: Solvent) -> Outcome? {
  asked_about = studio.painting_id
  unasked = edits.correct_solvent(asked_about, id, shown, solvent)
  :needs_yes(trial_count) = unasked else return unasked
  is_sure = await dialog.confirm(
    "Rename “{shown.name}” to “{solvent.name}”?",
    detail: "This would relabel {trial_count.with_noun("trial", "trials")}, over all color areas. Do it only if the name was wrong. A different solvent has to be added as a new one.",
    accept: "Rename it",
    is_destructive: true,
  )

  if not is_sure { return none }
  outcome = edits.correct_solvent(asked_about, id, shown, solvent, agreed: trial_count)

  // The form can't be left to say this, since it goes if its solvent or its painting does.
  if outcome == :outdated {
    toasts.show("Nothing was saved, since the solvent changed in another tab.", kind: :error)
  }

  outcome
}

pub view SolventForm(editing: (SolventId, Solvent)?, on.close) {
  var name: Text = editing?.1.name else ""
  var scale = Scale.fractions
  var values = editing.map(it => values_of(it.1.place)) else [none, none, none]
  var wont_mix_with = editing?.1.wont_mix_with else []
  var problem: Text? = none
  var opened_on = editing

  live others = studio.shelf.solvents.filter((id, _) => editing?.0 != id)

  fn save() {
    @problem = names.problem(@name, @others.map((_, other) => other.name))
    if @problem is not none { return }
    place = read_place(@scale, @values) catch misfit {
      @problem = misfit.message
      return
    }

    is_on_hand = editing?.1.is_on_hand else true
    solvent = Solvent {
      name: unicode.trim(@name),
      place,
      is_on_hand,
      wont_mix_with: @wont_mix_with,
    }

    outcome = if @opened_on is some((id, shown)) {
      await correct(id, shown, solvent) else return
    } else {
      edits.add_solvent(solvent)
    }

    @problem = form_dialog.refusal(outcome, solvent.name)
    if @problem is none { on.close() }
  }

  fn remove(id: SolventId) {
    @problem = form_dialog.refusal(edits.remove_solvent(id), @name)
    if @problem is none { on.close() }
  }

  <FormDialog
    title={if editing is none { "New solvent" } else { "Edit solvent" }}
    accept="Save solvent"
    problem={@problem}
    on.submit={await save()}
    on.close={on.close()}
  >
    if editing is some((id, _)) and studio.current.has_used(id) {
      <p class="alert">
        "Changes apply to the trials that have used it too. For a different solvent, add a new one."
      </p>
    }
    <label>"Name" <input value={edit @name} autofocus/></label>
    <label>
      "Its values are"
      <select value={edit @scale}>
        for choice in Scale.all { <option value={choice.name}>{choice.label}</option> }
      </select>
    </label>
    <div class="three">
      for i in 0..3 {
        <label>
          "{forces[i]}, {@scale.symbols[i]}" <input inputmode="decimal" value={edit @values[i]}/>
        </label>
      }
    </div>
    if not @others.is_empty() { <WontMix others={@others} chosen={edit @wont_mix_with}/> }
    view extra_button() {
      if editing is some((id, _)) {
        <button type="button" class="ghost danger" on.click={remove(id)}>"Remove solvent"</button>
      }
    }
  </FormDialog>
}

view WontMix(others: Map<SolventId, Solvent>, edit chosen: List<SolventId>) {
  var search = ""

  live options = others.map((id, other) => Option { value: "{id}", label: other.name })

  <div class="wont-mix">
    <label for="wont-mix">"Won't mix with"</label>
    <MultiSelect
      id="wont-mix"
      chosen={@options.filter(option => @chosen.any(id => option.value == "{id}"))}
      options={@options.filter(option => text_search.contains(option.label, @search))}
      on.search={@search = value}
      on.change={@chosen = value.filter_map(option => option.value.to_int())}
    />
    <small class="muted">"The guide never puts these in one blend with it."</small>
  </div>
}
