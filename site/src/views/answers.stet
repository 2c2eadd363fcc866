// Asks what one swab did. Give it a key, so that the answers never outlive their blend or area.
import colors { Color }
import ../rules/blend { Blend }
import ../rules/trial { PaintResult, Trial, VarnishResult }
import ./swab { Swab }

// On the practice painting, `outcome` is what a swab of this blend would really do.
pub view Answers(blend: Blend, color: Color, outcome: Trial?, on.record: Trial) {
  var varnish: VarnishResult? = none
  var paint: PaintResult? = none

  fn submit() {
    trial = Trial { blend, varnish: @varnish else return, paint: @paint else return }
    roll.stop()
    (@varnish, @paint) = (none, none)
    on.record(trial)
  }

  action roll(seen: Trial) {
    skip if running

    await sleep(700ms)
    (@varnish, @paint) = (seen.varnish, seen.paint)
    Window.focus("record")
  }

  <form class="answers" on.submit={submit()}>
    <Swab varnish={@varnish} paint={@paint} color={color} is_rolling={roll.running}>
      if outcome is some(seen) {
        <button type="button" class="primary" on.click={roll(seen)}>"Roll a practice swab"</button>
      } else {
        "Roll a tiny swab on a fresh spot, let it dry, and look under magnification."
      }
    </Swab>
    <fieldset>
      <legend>"What happened to the varnish?"</legend>
      for choice in VarnishResult.all {
        <label class="varnish">
          <input
            type="radio"
            name="varnish"
            checked={@varnish == choice}
            on.change={@varnish = choice}
          />
          {choice.label}
        </label>
      }
    </fieldset>
    <fieldset>
      <legend>"And to the paint?"</legend>
      for choice in PaintResult.all {
        <label class="paint">
          <input type="radio" name="paint" checked={@paint == choice} on.change={@paint = choice}/>
          {choice.label}
        </label>
      }
    </fieldset>
    <button id="record" class="primary" disabled={@varnish is none or @paint is none}>
      "Record this trial"
    </button>
  </form>
}
