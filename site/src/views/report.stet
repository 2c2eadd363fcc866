// The whole painting's findings on one sheet, for the treatment file.
import icons { Icon }
import ../chart/legend { Legend }
import ../chart/triangle { Triangle }
import ../guide/advice { Advice }
import ../guide/assessment { Assessment }
import ../guide/reasons
import ../rules/painting { Area, AreaId }
import ../rules/record { Refusal }
import ../rules/trial { Trial }
import ../studio
import ../wording
import ./cleaning_plan { CleaningPlan }
import ./record_file
import ./swatch { Swatch }
import ./trial_log { TrialLog }

pub view Report() {
  var refusal: Refusal? = none

  live areas = studio.current.areas
  live trial_count = @areas.values().sum(area => area.trials.size)
  live cleared = studio.assessments.count((_, it) => it.advice is :recommend(_))
  live stopped = studio.assessments.count((_, it) => it.advice is :stop(_))

  <article class="report">
    <header class="row">
      <hgroup>
        <h2>{studio.current.title}</h2>
        <p>
          if studio.is_practice {
            "Make-believe cleaning tests, for practice"
          } else {
            "Solvent cleaning tests"
          }
        </p>
      </hgroup>
      <button class="end" on.click={@refusal = record_file.download()}>
        <Icon name={icons.download}/>"Save to a file"
      </button>
      <button class="primary" on.click={Window.print()}><Icon name={icons.printer}/>"Print"</button>
    </header>
    if @refusal is some(refusal) {
      <p class="alert danger" role="alert">
        "It was saved, but won't open until this is put right. {refusal.message}"
      </p>
    }
    <dl class="stats">
      <div><dt>"Trials"</dt><dd>"{@trial_count}"</dd></div>
      <div><dt>"Blend found"</dt><dd>"{@cleared}"</dd></div>
      <div><dt>"Stopped"</dt><dd>"{@stopped}"</dd></div>
      <div><dt>"Still open"</dt><dd>"{@areas.size - @cleared - @stopped}"</dd></div>
    </dl>
    <CleaningPlan/>
    for id, area in @areas key id {
      assessment = studio.assessments.get(id) else continue
      <Findings id={id} area={area} assessment={assessment}/>
    }
    <section class="notes">
      <div>
        <h3>"Solvents"</h3>
        for id, solvent in studio.shelf.solvents key id {
          <p>"{solvent.name} " <span class="muted">{wording.values(solvent.place)}</span></p>
        }
      </div>
      <Legend/>
    </section>
  </article>
}

view Findings(id: AreaId, area: Area, assessment: Assessment) {
  <section class="findings" aria-label={area.name}>
    <div>
      <h3><Swatch color={area.color}/>{area.name}</h3>
      <Verdict trials={area.trials} advice={assessment.advice} is_settled={assessment.is_settled}/>
    </div>
    if not area.trials.is_empty() {
      <div>
        <Triangle
          aria-label="Teas triangle for {area.name}"
          shelf={studio.shelf}
          trials={area.trials}
          forecast={copy assessment.forecast}
          blend={if assessment.advice is :recommend(blend) { copy blend } else { none }}
          size={1.25}
        />
      </div>
      <div class="log">
        <TrialLog area={id} name={area.name} trials={area.trials} can_strike={false}/>
      </div>
    }
  </section>
}

view Verdict(trials: [Trial], advice: Advice, is_settled: Bool) {
  match advice {
    :recommend(blend) => {
      <p class="verdict success">"Use {wording.recipe(studio.shelf, blend)}"</p>
      if reasons.against_use(studio.shelf, trials, blend) is some(warning) {
        <p class="alert danger">{warning}</p>
      }
      <p>{reasons.for_recommendation(studio.shelf, trials, blend, is_settled: is_settled)}</p>
    }
    :stop(reason) => {
      <p class="verdict stopped">{reasons.stop_title(reason)}</p>
      <p>{reasons.for_stopping(studio.shelf, trials, reason)}</p>
    }
    :withheld => <p class="verdict muted">"There's no advice until this tab has caught up."</p>
    else => <p class="verdict muted">"No blend is recommended for this color yet."</p>
  }
}
