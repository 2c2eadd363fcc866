// Switches between paintings, and starts, renames or deletes one.
import icons { Icon }
import unicode
import widgets/menus
import ../collection { PaintingId, practice_id }
import ../rules/names
import ../screens
import ../studio
import ../studio/edits
import ./erasing
import ./form_dialog { FormDialog }
import ./record_file

type Naming = new_painting | rename(PaintingId)

var naming: Naming? = none

pub fn ask_for_new_painting() { @naming = :new_painting }

pub view PaintingMenu() {
  <menus.Menu class="painting-menu" aria-label="Paintings">
    view label() {
      <span>
        if studio.is_practice { "Practice painting" } else { {studio.current.title} }
      </span>
      <Icon name={icons.chevron_down}/>
    }
    <Choice id={practice_id} title="Practice painting"/>
    for (id, title) in studio.own_titles key id { <Choice id={id} title={title}/> }
    <hr/>
    <menus.MenuItem on.click={ask_for_new_painting()}>"New painting…"</menus.MenuItem>
    if studio.is_practice {
      <menus.MenuItem on.click={restart_practice()}>"Start the practice over"</menus.MenuItem>
    } else {
      <menus.MenuItem on.click={@naming = :rename(studio.painting_id)}>"Rename…"</menus.MenuItem>
      <menus.MenuItem on.click={delete_painting()}>"Delete…"</menus.MenuItem>
    }
  </menus.Menu>
  if @naming is some(purpose) { <TitleForm purpose={purpose}/> }
}

view Choice(id: PaintingId, title: Str) {
  <menus.RadioItem checked={studio.painting_id == id} on.click={studio.open_painting(id)}>
    {title}
  </menus.RadioItem>
}

view TitleForm(purpose: Naming) {
  var title: Text = if purpose is :new_painting { "" } else { studio.current.title }
  var problem: Text? = none
  var opened_on = copy studio.current.title

  fn save() {
    others = studio.own_titles.filter(((id, _)) => purpose != :rename(id))
    @problem = names.problem(@title, others.map(other => other.1))
    if @problem is not none { return }

    typed = Text(unicode.trim(@title))
    if purpose is :rename(id) {
      @problem = form_dialog.refusal(edits.retitle(id, @opened_on, typed), typed)
      if @problem is not none { return }
    } else {
      edits.begin_painting(typed)
      screens.show(if studio.shelf.on_hand().is_empty() { :solvents } else { :bench })
    }

    @naming = none
  }

  <FormDialog
    title={if purpose is :new_painting { "New painting" } else { "Rename painting" }}
    accept="Save painting"
    problem={@problem}
    on.submit={save()}
    on.close={@naming = none}
  >
    <label>"Title" <input value={edit @title} autofocus/></label>
    if purpose is :new_painting and studio.latest_begun_title is some(source) {
      <p class="muted source">"It starts with a copy of the solvents of “{source}”."</p>
    }
    view extra_button() {
      if purpose is :new_painting {
        <record_file.OpenButton on.open={@naming = none} on.refuse={@problem = value}/>
      }
    }
  </FormDialog>
}

action restart_practice() {
  skip if running

  await erasing.ask(:practice(copy studio.current))
}

action delete_painting() {
  skip if running

  await erasing.ask(:painting(copy studio.current))
}
