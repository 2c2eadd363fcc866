// The jars to mix, and the colors to clean with each.
import ../guide/plan { Jar, plan_for }
import ../guide/reasons
import ../rules/blend { Blend }
import ../rules/painting { AreaId }
import ../studio
import ../wording
import ./border_warnings { BorderWarnings }
import ./pouring { Amounts, JarSizeField }
import ./swatch { Swatch }

pub view CleaningPlan() {
  live plan = plan_for(studio.current, studio.recommended)

  <section class="plan" aria-label="Cleaning plan">
    <h3>"Cleaning plan"</h3>
    <JarSizeField size={studio.current.jar_size}/>
    if @plan.jars.is_empty() {
      <p class="no-jar muted">"There's no jar to mix, since no color has a recommended blend."</p>
    }
    for i, jar in @plan.jars key i { <JarToMix jar={jar}/> }
    if not @plan.not_cleared.is_empty() {
      <p class="not-cleared">
        <b>"Not cleared: "</b>
        {wording.list_of(@plan.not_cleared.map(id => studio.current.area(id).name))}
      </p>
    }
  </section>
}

view JarToMix(jar: Jar) {
  <div class="jar">
    <h4>"A jar of {wording.recipe(studio.shelf, jar.blend)}"</h4>
    if studio.current.jar_size is some(size) {
      <Amounts shelf={studio.shelf} blend={jar.blend} size={size}/>
    }
    <ul>
      for id in jar.colors { <ColorToClean id={id} blend={jar.blend}/> }
    </ul>
    <BorderWarnings blend={jar.blend}/>
  </div>
}

view ColorToClean(id: AreaId, blend: Blend) {
  area = studio.current.area(id)
  recommendation = studio.recommended.get(id) else panic("a jar serves only a color that has one")

  <li>
    <p>
      <Swatch class="dab" color={area.color}/>
      " "
      <b>"{area.name}:"</b>
      " {reasons.for_jar(studio.shelf, area.trials, blend, recommendation)}"
    </p>
    if reasons.against_use(studio.shelf, area.trials, blend) is some(warning) {
      <p class="alert danger">{warning}</p>
    }
  </li>
}
