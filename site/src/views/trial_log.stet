// The table of an area's trials.
import fields
import icons { Icon }
import extra/data_table { Query }
import ../rules/painting { AreaId }
import ../rules/shelf { Shelf }
import ../rules/trial { Trial }
import ../studio
import ../wording
import ./erasing

data Line { number: Int, blend: Text, fd: F64, fp: F64, fh: F64, varnish: Text, paint: Text }
Line is fields.Fields

fn line_of(shelf: Shelf, position: Int, trial: Trial) -> Line {
  (fd, fp, fh) = shelf.place_of(trial.blend).in_points()
  Line {
    number: position + 1,
    blend: wording.recipe(shelf, trial.blend),
    fd,
    fp,
    fh,
    varnish: trial.varnish.label,
    paint: trial.paint.label,
  }
}

pub view TrialLog(area: AreaId, name: Str, trials: [Trial], can_strike: Bool = true) {
  live lines = List.filled_by(trials.size, i => line_of(studio.shelf, i, trials[i]))
  live columns = [
    data_table.column("number", "Trial"),
    data_table.column("blend", "Blend, in parts"),
    data_table.column("fd", "fd", numeric: true),
    data_table.column("fp", "fp", numeric: true),
    data_table.column("fh", "fh", numeric: true),
    data_table.column("varnish", "Varnish"),
    data_table.column("paint", "Paint"),
    data_table.Column { ..data_table.actions_column("Corrections"), hidden: not can_strike },
  ]

  // The pages are long, so that a printout has every trial.
  var query = Query { page_size: 500 }
  live table =
    data_table.table(@lines, line => "{line.number}", @columns, @query, on.query: @query = value)

  <data_table.Table table={@table} label="Trials on {name}" class="trial-log">
    view cell(line, field) {
      trial = trials.get(line.number - 1) else return
      match field {
        "fd" => "{line.fd.to_fixed(1)}"
        "fp" => "{line.fp.to_fixed(1)}"
        "fh" => "{line.fh.to_fixed(1)}"
        "varnish" => <span class.success={trial.is_clean()}>{line.varnish}</span>
        "paint" => <span class.moved={trial.moved_paint()}>{line.paint}</span>
        "actions" => <StrikeButton area={area} position={line.number - 1} trials={trials}/>
        else => "{@table.cell_text(line, field)}"
      }
    }
  </data_table.Table>
  if @table.page_count > 1 { <data_table.Footer table={@table}/> }
}

view StrikeButton(area: AreaId, position: Int, trials: [Trial]) {
  <button
    class="ghost icon small"
    aria-label="Strike trial {position + 1}"
    data-tip="Strike a mistaken entry"
    on.click={await erasing.ask(:trial(area, position, trials.list()))}
  >
    <Icon name={icons.eraser}/>
  </button>
}
