// The card that says what to do on an area: the next trial, or the conclusion.
import json
import widgets/toasts
import ../guide/advice { Reason }
import ../guide/assessment { Assessment }
import ../guide/reasons
import ../rules/blend { Blend }
import ../rules/painting { Area, AreaId }
import ../rules/trial { Trial }
import ../screens
import ../studio
import ./answers { Answers }
import ./recipe { Chances, Recipe }
import ./swatch { Swatch }

pub view NextStep(id: AreaId, area: Area, assessment: Assessment) {
  fn record(trial: Trial) {
    if not studio.record(id, trial) {
      toasts.show("That wasn't recorded, since its area or a solvent has gone.", kind: :error)
    }

    Window.focus("next-step")
  }

  <section class="card next-step" id="next-step" tabindex="-1" aria-label="Next step">
    match assessment.advice {
      :test(blend) => {
        odds = assessment.forecast.odds_at(studio.shelf.place_of(blend))
        <Heading area={area}>"Trial {area.trials.size + 1}: try this blend"</Heading>
        <Recipe shelf={studio.shelf} blend={blend}/>
        <p class="why">{reasons.for_trial(studio.shelf, area.trials, blend, odds)}</p>
        <Chances odds={odds}/>
        <Answers
          key={json.encode(blend)}
          blend={blend}
          color={area.color}
          outcome={studio.true_layers?.swab(studio.shelf, blend)}
          on.record={record(value)}
        />
      }
      :recommend(blend) => <Recommendation area={area} blend={blend}/>
      :stop(reason) => <Stop area={area} reason={reason}/>
      :add_solvents => {
        <Heading area={area}>"No solvents on hand"</Heading>
        <p class="why">"Blends are mixed only from what you have, so add a solvent or two."</p>
        <ShelfButton class="primary"/>
      }
    }
  </section>
}

view Heading(area: Area, children: view(), ...h2) {
  <hgroup>
    <p><Swatch color={area.color}/>{area.name}</p>
    <h2 ...>children()</h2>
  </hgroup>
}

view Recommendation(area: Area, blend: Blend) {
  <Heading area={area} class="found">"The mildest blend that worked"</Heading>
  <Recipe shelf={studio.shelf} blend={blend}/>
  <p class="why">{reasons.for_recommendation(studio.shelf, area.trials, blend)}</p>
  <p class="caveat">
    "This holds for “{area.name}” alone. Every other color needs its own trials."
  </p>
}

view Stop(area: Area, reason: Reason) {
  <Heading area={area} class="stopped">{reasons.stop_title(reason)}</Heading>
  <p class="why">{reasons.for_stopping(studio.shelf, area.trials, reason)}</p>
  if reason == :out_of_reach { <ShelfButton/> }
}

view ShelfButton(...button) {<button on.click={screens.show(:solvents)} ...>"Add solvents"</button>}
