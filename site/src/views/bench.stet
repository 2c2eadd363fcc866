// Where the testing is done: the areas, the chart of the chosen one, and what to do next there.
import ../chart/panel { ChartPanel }
import ../chart/triangle { Triangle }
import ../guide/advice
import ../guide/assessment { Assessment }
import ../rules/blend { Blend }
import ../rules/painting { Area, AreaId }
import ../studio
import ../studio/own_blends
import ../studio/saving
import ./areas { Areas }
import ./next_step { NextStep }
import ./trial_log { TrialLog }

pub view Bench() {
  <div class="bench">
    <div class="areas"><Areas/></div>
    if studio.area_id is some(id)
        and studio.current.areas.get(id) is some(area)
        and studio.assessments.get(id) is some(assessment) {
      <Workspace id={id} area={area} assessment={assessment}/>
    } else {
      <div class="empty">
        <h2>"Begin with one color"</h2>
        <p>
          "Each color area is tested by itself, since a blend that's safe on a white may strip a red. Start with the one that you expect to be toughest."
        </p>
        <div class="preview">
          <Triangle aria-label="Your solvents on the Teas triangle" shelf={studio.shelf}/>
        </div>
      </div>
    }
  </div>
}

view Workspace(id: AreaId, area: Area, assessment: Assessment) {
  live own = own_blends.get(id)

  fn mix(blend: Blend?) { own_blends.set(id, blend) }

  <div class="step">
    <NextStep key={id} id={id} area={area} assessment={assessment} own={@own} on.mix={mix(value)}/>
  </div>
  <div class="chart">
    <ChartPanel
      name={area.name}
      shelf={studio.shelf}
      trials={area.trials}
      forecast={assessment.forecast}
      blend={@own else assessment.advice.blend()}
      truth={if assessment.advice is :recommend(_) | :stop(_) { studio.true_layers } else { none }}
      is_picking={@own is not none and not saving.is_behind}
      on.pick={mix(advice.nearest_open_recipe(studio.shelf, area.trials, value) else return)}
    />
  </div>
  if not area.trials.is_empty() {
    <div class="log"><TrialLog key={id} area={id} name={area.name} trials={area.trials}/></div>
  }
}
