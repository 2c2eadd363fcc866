// Asks what one swab did. Give it a key, so that the answers never outlive their blend or area.
import ../rules/blend { Blend }
import ../rules/trial { PaintResult, Trial, VarnishResult }

pub view Answers(blend: Blend, on.record: Trial) {
  var varnish: VarnishResult? = none
  var paint: PaintResult? = none

  fn submit() {
    trial = Trial { blend, varnish: @varnish else return, paint: @paint else return }
    (@varnish, @paint) = (none, none)
    on.record(trial)
  }

  <form class="answers" on.submit={submit()}>
    <fieldset>
      <legend>"What happened to the varnish?"</legend>
      for choice in VarnishResult.all {
        <label class="varnish">
          <input
            type="radio"
            name="varnish"
            checked={@varnish == choice}
            on.change={@varnish = choice}
          />
          {choice.label}
        </label>
      }
    </fieldset>
    <fieldset>
      <legend>"And to the paint?"</legend>
      for choice in PaintResult.all {
        <label class="paint">
          <input type="radio" name="paint" checked={@paint == choice} on.change={@paint = choice}/>
          {choice.label}
        </label>
      }
    </fieldset>
    <button class="primary" disabled={@varnish is none or @paint is none}>
      "Record this trial"
    </button>
  </form>
}
