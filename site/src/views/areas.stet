// The painting's color areas, and how far each has got.
import icons { Icon }
import ../guide/advice { Advice }
import ../guide/reasons
import ../practice/picture { Picture }
import ../rules/painting { Area, AreaId }
import ../studio
import ./area_form { AreaForm }
import ./swatch { Swatch }

pub view Areas() {
  var is_adding = false

  <section class="areas" aria-label="Color areas">
    if studio.is_practice { <Picture/> } else { <h2>"Color areas"</h2> }
    <ul>
      for id, area in studio.current.areas key id {
        assessment = studio.assessments.get(id) else continue
        <AreaRow id={id} area={area} advice={assessment.advice}/>
      }
    </ul>
    if not studio.is_practice {
      <button class.primary={studio.area_id is none} on.click={@is_adding = true}>
        <Icon name={icons.plus}/>
        "Add a color area"
      </button>
    }
    if @is_adding { <AreaForm editing={none} on.close={@is_adding = false}/> }
  </section>
}

view AreaRow(id: AreaId, area: Area, advice: Advice) {
  var is_editing = false

  <li>
    <button
      class="plain choose"
      aria-label={area.name}
      aria-pressed={studio.area_id == id}
      on.click={studio.choose_area(id)}
    >
      <Swatch class="dab" color={area.color}/>
      <span class="name">{area.name}</span>
      <small class.found={advice is :recommend(_)} class.stopped={advice is :stop(_)}>
        {reasons.status(advice, area.trials.size)}
      </small>
    </button>
    if not studio.is_practice {
      <button class="ghost icon small" aria-label="Edit {area.name}" on.click={@is_editing = true}>
        <Icon name={icons.pencil}/>
      </button>
    }
    if @is_editing {
      <AreaForm editing={(id, copy area)} on.close={@is_editing = false}/>
    }
  </li>
}
