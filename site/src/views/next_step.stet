// The card that says what to do on an area: the next trial, or the conclusion.
import json
import ../guide/advice { Reason }
import ../guide/assessment { Assessment }
import ../guide/reasons
import ../rules/blend { Blend }
import ../rules/painting { Area, AreaId }
import ../screens
import ../studio
import ./answers { Answers }
import ./mixer { Mixer }
import ./recipe { Chances, Recipe }
import ./swatch { Swatch }

// While she mixes a blend of her own, `own` is that blend, and it takes the advice's place.
pub view NextStep(id: AreaId, area: Area, assessment: Assessment, own: Blend?, on.mix: Blend?) {
  fn mix(blend: Blend?) {
    on.mix(blend)
    Window.focus("next-step")
  }

  <section class="card next-step" id="next-step" tabindex="-1" aria-label="Next step">
    if own is some(blend) {
      <OwnBlend area={area} blend={blend} on.change={on.mix(value)}/>
      <Questions id={id} area={area} assessment={assessment} blend={blend} on.done={mix(none)}/>
      <button class="link" on.click={mix(none)}>"Back to the guide's advice"</button>
    } else {
      match assessment.advice {
        :test(blend) => {
          <Proposal area={area} assessment={assessment} blend={blend}/>
          <Questions id={id} area={area} assessment={assessment} blend={blend} on.done={mix(none)}/>
        }
        :recommend(blend) => <Recommendation area={area} blend={blend}/>
        :stop(reason) => <Stop area={area} reason={reason}/>
        :add_solvents => <NoSolvents area={area}/>
      }
      if (assessment.advice.blend() else studio.shelf.mildest_solvent()) is some(start) {
        <button class="link" on.click={mix(copy start)}>"Test a blend of my own"</button>
      }
    }
  </section>
}

view Heading(area: Area, children: view(), ...h2) {
  <hgroup aria-live="polite">
    <p><Swatch color={area.color}/>{area.name}</p>
    <h2 ...>children()</h2>
  </hgroup>
}

view Proposal(area: Area, assessment: Assessment, blend: Blend) {
  odds = assessment.forecast.odds_at(studio.shelf.place_of(blend))

  <Heading area={area}>"Trial {area.trials.size + 1}: try this blend"</Heading>
  <Recipe shelf={studio.shelf} blend={blend}/>
  <p class="why">{reasons.for_trial(studio.shelf, area.trials, blend, odds)}</p>
}

view OwnBlend(area: Area, blend: Blend, on.change: Blend) {
  <Heading area={area}>"Trial {area.trials.size + 1}: your own blend"</Heading>
  <Mixer shelf={studio.shelf} blend={blend} on.change={on.change(value)}/>
  if reasons.against_trial(studio.shelf, area.trials, blend) is some(warning) {
    <p class="alert danger" role="alert">{warning}</p>
  } else {
    <p class="why">
      "Set the parts, or click the chart for the nearest untried blend that's clear of damage."
    </p>
  }
}

view Questions(id: AreaId, area: Area, assessment: Assessment, blend: Blend, on.done) {
  <Chances odds={assessment.forecast.odds_at(studio.shelf.place_of(blend))}/>
  <Answers
    key={json.encode(blend)}
    area={id}
    blend={blend}
    color={area.color}
    outcome={studio.true_layers?.swab(studio.shelf, blend)}
    on.done={on.done()}
  />
}

view Recommendation(area: Area, blend: Blend) {
  <Heading area={area} class="found">"The mildest blend that worked"</Heading>
  <Recipe shelf={studio.shelf} blend={blend}/>
  if reasons.against_use(studio.shelf, area.trials, blend) is some(warning) {
    <p class="alert danger" role="alert">{warning}</p>
  }
  <p class="why">{reasons.for_recommendation(studio.shelf, area.trials, blend)}</p>
  <p class="caveat">
    "This holds for “{area.name}” alone. Every other color needs its own trials."
  </p>
  <MoveOn/>
}

view Stop(area: Area, reason: Reason) {
  <Heading area={area} class="stopped">{reasons.stop_title(reason)}</Heading>
  <p class="why">{reasons.for_stopping(studio.shelf, area.trials, reason)}</p>
  if reason is :out_of_reach | :too_risky {
    <button on.click={screens.show(:solvents)}>"Add solvents"</button>
  }
  <MoveOn/>
}

view NoSolvents(area: Area) {
  <Heading area={area}>"No solvents on hand"</Heading>
  <p class="why">"Blends are mixed only from what you have, so add a solvent or two."</p>
  <button class="primary" on.click={screens.show(:solvents)}>"Add solvents"</button>
}

view MoveOn() {
  live unfinished = studio.assessments.filter((_, it) => it.advice is :test(_)).keys().first()

  fn go_on(id: AreaId) {
    studio.choose_area(id)
    Window.focus("next-step")
  }

  if @unfinished is some(id) and studio.current.areas.get(id) is some(area) {
    <button class="primary" on.click={go_on(id)}>"Go on to {area.name}"</button>
  }
}
