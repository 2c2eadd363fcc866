// The card that says what to do on an area: the next trial, or the conclusion.
import json
import widgets/toasts
import ../guide/advice { Reason }
import ../guide/assessment { Assessment }
import ../guide/offer { offer_for }
import ../guide/reasons
import ../rules/blend { Blend }
import ../rules/painting { Area, AreaId }
import ../rules/shelf { Shelf }
import ../screens
import ../studio
import ../studio/edits
import ../studio/saving
import ../wording
import ./answers { Answers }
import ./mixer { Mixer }
import ./other_colors { OtherColors }
import ./recipe { Chances, Recipe }
import ./swatch { Swatch }

// While she mixes a blend of her own, `own` is that blend, and it takes the advice's place.
pub view NextStep(id: AreaId, area: Area, assessment: Assessment, own: Blend?, on.mix: Blend?) {
  live offer = offer_for(studio.shelf, area.trials, assessment, studio.recommended)

  fn mix(blend: Blend?) {
    on.mix(blend)
    Window.focus("next-step")
  }

  <section class="card next-step" id="next-step" tabindex="-1" aria-label="Next step">
    if own is some(blend) {
      <OwnBlend area={area} blend={blend} on.change={on.mix(value)}/>
      <OtherColors id={id} name={area.name} blend={blend} offer={@offer}/>
      <Questions id={id} area={area} assessment={assessment} blend={blend} on.done={mix(none)}/>
      <button class="link" on.click={mix(none)}>"Back to the guide's advice"</button>
    } else {
      match assessment.advice {
        :test(blend) => {
          // It comes first, so that nothing parts the proposal from the questions about it.
          if @offer is some(offer) {
            <OtherColors id={id} name={area.name} blend={offer.blend} offer={offer}>
              if not offer.blend.is_same_as(blend) {
                <button on.click={mix(copy offer.blend)}>
                  "Try {wording.recipe(studio.shelf, offer.blend)} first"
                </button>
              }
            </OtherColors>
          }
          <Proposal area={area} assessment={assessment} blend={blend}/>
          <Questions id={id} area={area} assessment={assessment} blend={blend} on.done={mix(none)}/>
          if assessment.advice.could_settle_for(studio.shelf, area.trials) is some(success) {
            <SettleButton area={id} blend={success}/>
          }
        }
        :recommend(blend) => <Recommendation
          id={id}
          area={area}
          blend={blend}
          is_settled={assessment.is_settled}
        />
        :stop(reason) => <Stop area={area} reason={reason}/>
        :add_solvents => <NoSolvents area={area}/>
        :withheld => <Withheld area={area}/>
      }
      if (assessment.advice.blend() else studio.shelf.mildest_solvent()) is some(start) {
        <button class="link" on.click={mix(copy start)}>"Test a blend of my own"</button>
      }
    }
  </section>
}

view Heading(area: Area, children: view(), ...h2) {
  <hgroup aria-live="polite">
    <p><Swatch color={area.color}/>{area.name}</p>
    <h2 ...>children()</h2>
  </hgroup>
}

view Proposal(area: Area, assessment: Assessment, blend: Blend) {
  odds = assessment.forecast.odds_at(studio.shelf.place_of(blend))

  <Heading area={area}>"Trial {area.trials.size + 1}: try this blend"</Heading>
  <Recipe shelf={studio.shelf} blend={blend}/>
  <p class="why">{reasons.for_trial(studio.shelf, area.trials, blend, odds)}</p>
}

fn settle_label(shelf: Shelf, blend: Blend) -> Text { "Settle for {wording.recipe(shelf, blend)}" }

view SettleButton(area: AreaId, blend: Blend) {
  // The button passes in the area and the blend that it was drawn with.
  fn settle(shown_area: AreaId, shown_blend: Blend) {
    if not edits.settle(shown_area, shown_blend) {
      toasts.show("You can't settle for that now, after a change in another tab.", kind: :error)
    }

    Window.focus("next-step")
  }

  label = settle_label(studio.shelf, blend)

  <button class="settle" on.click={settle(area, blend)}>{label}</button>
}

view OwnBlend(area: Area, blend: Blend, on.change: Blend) {
  <Heading area={area}>"Trial {area.trials.size + 1}: your own blend"</Heading>
  <Mixer shelf={studio.shelf} blend={blend} on.change={on.change(value)}/>
  if reasons.against_trial(studio.shelf, area.trials, blend) is some(warning) {
    <p class="alert danger" role="alert">{warning}</p>
  } else if saving.is_behind {
    <p class="alert danger" role="alert">
      "This blend may have moved paint in a trial that this tab is missing."
    </p>
  } else {
    <p class="why">
      "Set the parts, or click the chart for the nearest untried blend that's clear of damage."
    </p>
  }
}

view Questions(id: AreaId, area: Area, assessment: Assessment, blend: Blend, on.done) {
  <Chances odds={assessment.forecast.odds_at(studio.shelf.place_of(blend))}/>
  <Answers
    key={json.encode(blend)}
    area={id}
    blend={blend}
    color={area.color}
    outcome={studio.true_layers?.swab(studio.shelf, blend)}
    on.done={on.done()}
  />
}

view Recommendation(id: AreaId, area: Area, blend: Blend, is_settled: Bool) {
  fn keep_looking() {
    edits.keep_looking(id)
    Window.focus("next-step")
  }

  <Heading area={area} class="found">
    if is_settled { "The blend that you settled for" } else { "The mildest blend that worked" }
  </Heading>
  <Recipe shelf={studio.shelf} blend={blend}/>
  if reasons.against_use(studio.shelf, area.trials, blend) is some(warning) {
    <p class="alert danger" role="alert">{warning}</p>
  }
  <p class="why">
    {reasons.for_recommendation(studio.shelf, area.trials, blend, is_settled: is_settled)}
  </p>
  <p class="caveat">
    "This holds for “{area.name}” alone. Every other color needs its own trials."
  </p>
  <MoveOn/>
  if is_settled { <button on.click={keep_looking()}>"Keep looking"</button> }
}

view Stop(area: Area, reason: Reason) {
  <Heading area={area} class="stopped">{reasons.stop_title(reason)}</Heading>
  <p class="why">{reasons.for_stopping(studio.shelf, area.trials, reason)}</p>
  if reason is :out_of_reach | :too_risky {
    <button on.click={screens.show(:solvents)}>"Add solvents"</button>
  }
  <MoveOn/>
}

view NoSolvents(area: Area) {
  <Heading area={area}>"No solvents on hand"</Heading>
  <p class="why">"Blends are mixed only from what you have, so add a solvent or two."</p>
  <button class="primary" on.click={screens.show(:solvents)}>"Add solvents"</button>
}

view Withheld(area: Area) {
  <Heading area={area}>"No advice until this tab has caught up"</Heading>
  <p class="why">
    "Another tab may have saved a trial that moved paint here. The warning at the top says what to do."
  </p>
}

view MoveOn() {
  live unfinished = studio.assessments.filter((_, it) => it.advice is :test(_)).keys().first()

  fn go_on(id: AreaId) {
    studio.choose_area(id)
    Window.focus("next-step")
  }

  if @unfinished is some(id) and studio.current.areas.get(id) is some(area) {
    <button class="primary" on.click={go_on(id)}>"Go on to {area.name}"</button>
  }
}
