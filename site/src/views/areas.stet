// The painting's color areas, and how far each has got.
import ../guide/advice { Advice }
import ../guide/reasons
import ../practice/picture { Picture }
import ../rules/painting { Area, AreaId }
import ../studio
import ./swatch { Swatch }

pub view Areas() {
  <section class="areas" aria-label="Color areas">
    <Picture/>
    <ul>
      for id, area in studio.current.areas key id {
        assessment = studio.assessments.get(id) else continue
        <AreaRow id={id} area={area} advice={assessment.advice}/>
      }
    </ul>
  </section>
}

view AreaRow(id: AreaId, area: Area, advice: Advice) {
  <li>
    <button
      class="plain choose"
      aria-label={area.name}
      aria-pressed={studio.area_id == id}
      on.click={studio.choose_area(id)}
    >
      <Swatch class="dab" color={area.color}/>
      <span class="name">{area.name}</span>
      <small class.found={advice is :recommend(_)} class.stopped={advice is :stop(_)}>
        {reasons.status(advice, area.trials.size)}
      </small>
    </button>
  </li>
}
