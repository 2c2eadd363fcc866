// Asks what one swab did. Give it a key, so that the answers never outlive their blend or area.
import colors { Color }
import widgets/toasts
import ../rules/blend { Blend }
import ../rules/painting { AreaId, Painting }
import ../rules/trial { PaintResult, Trial, VarnishResult }
import ../studio
import ../studio/edits
import ../wording
import ./swab { Swab }

// Names the blend and the color that the questions are about.
fn subject(painting: Painting, area: AreaId, blend: Blend) -> Text? {
  "{wording.recipe(painting.shelf, blend)} on {(try painting.areas.get(area)).name}"
}

// On the practice painting, `outcome` is what a swab of this blend would really do.
pub view Answers(area: AreaId, blend: Blend, color: Color, outcome: Trial?, on.done) {
  var varnish: VarnishResult? = none
  var paint: PaintResult? = none

  // The form passes in the area and the blend that it was drawn with.
  fn submit(shown_area: AreaId, shown_blend: Blend) {
    trial = Trial { blend: shown_blend, varnish: @varnish else return, paint: @paint else return }
    roll.stop()
    (@varnish, @paint) = (none, none)
    if edits.record(shown_area, trial) != :saved {
      toasts.show("That wasn't recorded, since its area or a solvent has gone.", kind: :error)
    }

    on.done()
  }

  action roll(seen: Trial) {
    skip if running

    await sleep(700ms)
    (@varnish, @paint) = (seen.varnish, seen.paint)
    Window.focus("record")
  }

  <form
    class="answers"
    aria-label={subject(studio.current, area, blend)}
    on.submit={submit(area, blend)}
  >
    <Swab varnish={@varnish} paint={@paint} color={color} is_rolling={roll.running}>
      if outcome is some(seen) {
        <button type="button" class="primary" on.click={roll(seen)}>"Roll a practice swab"</button>
      } else {
        "Roll a tiny swab on a fresh spot, let it dry, and look under magnification."
      }
    </Swab>
    <fieldset>
      <legend>"What happened to the varnish?"</legend>
      for choice in VarnishResult.all {
        <label class="varnish">
          <input
            type="radio"
            name="varnish"
            checked={@varnish == choice}
            on.change={@varnish = choice}
          />
          {choice.label}
        </label>
      }
    </fieldset>
    <fieldset>
      <legend>"And to the paint?"</legend>
      for choice in PaintResult.all {
        <label class="paint">
          <input type="radio" name="paint" checked={@paint == choice} on.change={@paint = choice}/>
          {choice.label}
        </label>
      }
    </fieldset>
    <button id="record" class="primary" disabled={@varnish is none or @paint is none}>
      "Record this trial"
    </button>
  </form>
}
