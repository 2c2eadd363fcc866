// The shelf: her solvents in a table, and on the triangle.
import fields
import icons { Icon }
import extra/data_table
import ../chart/triangle { Triangle }
import ../rules/names
import ../rules/blend { SolventId }
import ../rules/reference { common_solvents }
import ../rules/shelf { Solvent }
import ../screens
import ../studio
import ../studio/edits
import ../wording
import ./solvent_form { SolventForm }

data Line { id: SolventId, name: Text, fd: F64, fp: F64, fh: F64, is_on_hand: Bool }
Line is fields.Fields

fn line_of(id: SolventId, solvent: Solvent) -> Line {
  (fd, fp, fh) = solvent.place.in_points()
  Line { id, name: solvent.name, fd, fp, fh, is_on_hand: solvent.is_on_hand }
}

pub view Solvents() {
  var is_adding = false

  live recipe_count = studio.shelf.recipes().size

  <div class="solvents">
    <section class="stack" aria-label="Shelf">
      <header class="row">
        <h2>"Your solvents"</h2>
        <button class="end" on.click={@is_adding = true}>
          <Icon name={icons.plus}/>"Add a solvent"
        </button>
      </header>
      <SolventTable/>
      <CommonSolvents/>
      <button class="primary go" disabled={@recipe_count == 0} on.click={screens.show(:bench)}>
        "Go to testing"
      </button>
    </section>
    <figure>
      <Triangle aria-label="Your solvents on the Teas triangle" shelf={studio.shelf}/>
      <figcaption>
        "The guide chooses among {@recipe_count.with_noun("blend", "blends")}, and the fine dots show where they lie. A mild solvent and two different strong ones reach the most."
      </figcaption>
    </figure>
    if @is_adding {
      <SolventForm editing={none} on.close={@is_adding = false}/>
    }
  </div>
}

view SolventTable() {
  var editing: SolventId? = none

  live lines = studio.shelf.solvents.map((id, solvent) => line_of(id, solvent))
  live columns = [
    data_table.column("name", "Solvent"),
    data_table.column("fd", "fd", numeric: true),
    data_table.column("fp", "fp", numeric: true),
    data_table.column("fh", "fh", numeric: true),
    data_table.column("is_on_hand", "On hand"),
    data_table.actions_column("Edit"),
  ]
  live table = data_table.table(@lines, line => "{line.id}", @columns)

  <data_table.Table
    table={@table}
    label="Solvents"
    empty="The shelf is empty. Add the solvents that you have."
  >
    view cell(line, field) {
      match field {
        "name" => <Name id={line.id} name={line.name}/>
        "is_on_hand" => <OnHand line={line}/>
        "actions" => {
          <button
            class="ghost icon small"
            aria-label="Edit {line.name}"
            on.click={@editing = line.id}
          >
            <Icon name={icons.pencil}/>
          </button>
        }
        else => "{@table.cell_text(line, field)}"
      }
    }
  </data_table.Table>
  if @table.page_count > 1 { <data_table.Footer table={@table}/> }
  if @editing is some(id) and studio.shelf.entry(id) is some(solvent) {
    <SolventForm editing={(id, solvent)} on.close={@editing = none}/>
  }
}

view Name(id: SolventId, name: Str) {
  live others = studio.shelf.separating_from(id).map(other => studio.shelf.solvent(other).name)

  {name}
  if not @others.is_empty() {
    <small class="muted">" won't mix with {@others.join(", ")}"</small>
  }
}

view OnHand(line: Line) {
  <input
    type="checkbox"
    aria-label="{line.name} is on hand"
    checked={line.is_on_hand}
    on.change={edits.set_on_hand(line.id, checked)}
  />
}

view CommonSolvents() {
  live taken = studio.shelf.solvents.map((_, solvent) => solvent.name)
  live offered = common_solvents.filter(solvent => names.problem(solvent.name, @taken) is none)

  if not @offered.is_empty() {
    <div class="common" tabindex="-1">
      <p>"Or start from commonly published values, and check them against your own source."</p>
      for solvent in @offered key solvent.name {
        <button
          class="small"
          aria-label="Add {solvent.name}"
          data-tip={wording.values(solvent.place)}
          on.click={_ = edits.add_solvent(solvent)}
        >
          "+ {solvent.name}"
        </button>
      }
    </div>
  }
}
