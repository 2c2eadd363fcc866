// Adds a color area, or changes or removes one.
import colors
import unicode
import ../rules/names
import ../rules/painting { Area, AreaId }
import ../studio
import ../studio/edits
import ./erasing
import ./form_dialog { FormDialog }

// New areas take these in turn, so that they can be told apart even if she doesn't pick a color.
const pigments = [
  colors.rgb(92, 128, 168),
  colors.rgb(196, 148, 62),
  colors.rgb(160, 58, 48),
  colors.rgb(96, 124, 84),
  colors.rgb(226, 190, 164),
  colors.rgb(84, 62, 46),
]

pub view AreaForm(editing: (AreaId, Area)?, on.close) {
  var name: Text = editing?.1.name else ""
  var color = editing?.1.color else pigments[studio.current.areas.size % pigments.size]
  var problem: Text? = none
  var opened_on = editing

  fn save() {
    others = studio.current.areas.filter((id, _) => editing?.0 != id)
    @problem = names.problem(@name, others.map((_, area) => area.name))
    if @problem is not none { return }

    (new_name, new_color) = (Text(unicode.trim(@name)), @color)
    outcome = if @opened_on is some((id, shown)) {
      edits.relabel_area(id, shown, new_name, new_color)
    } else {
      edits.add_area(new_name, new_color)
    }

    @problem = form_dialog.refusal(outcome, new_name)
    if @problem is none { on.close() }
  }

  fn remove(id: AreaId, take area: Area) {
    if await erasing.ask(:area(id, area)) { await on.close() }
  }

  <FormDialog
    title={if editing is none { "New color area" } else { "Edit color area" }}
    accept="Save area"
    problem={@problem}
    on.submit={save()}
    on.close={on.close()}
  >
    <label>"Name" <input value={edit @name} placeholder="Sky, upper left" autofocus/></label>
    <label>"Color" <input type="color" value={edit @color}/></label>
    view extra_button() {
      if editing is some((id, area)) {
        <button type="button" class="ghost danger" on.click={await remove(id, copy area)}>
          "Remove area"
        </button>
      }
    }
  </FormDialog>
}
