// The size of her jars, and what to pour into each.
import unicode
import ../rules/blend { Blend }
import ../rules/jar { JarSize, amounts_for }
import ../rules/shelf { Shelf }
import ../studio/edits

// Once she has begun typing, the field doesn't show a size that another tab gives. So her entry is
// checked against the one that she saw.
data Draft { typed_over: JarSize? }

// It waits for Enter or for her to leave, or else 1001 would be taken as 100 on the way.
pub view JarSizeField(size: JarSize?) {
  var problem: Text? = none
  var draft: Draft? = none

  fn begin_typing() {
    if @draft is none { @draft = Draft { typed_over: size } }
  }

  // Taken or refused, this ends the draft, and the field shows the saved size again.
  fn enter(typed: Str) {
    shown = if @draft.take() is some(ended) { ended.typed_over } else { size }
    entry = unicode.trim(typed)
    entered = if entry.to_int() is some(number) { JarSize.of(number) } else { none }
    @problem = if entered is none and not entry.is_empty() {
      "The size wasn't changed, since it has to be a whole number from {jar.smallest} to {jar.largest} ml."
    } else if edits.set_jar_size(shown, entered) != :saved {
      "Your size wasn't saved, since it had been changed in another tab."
    } else {
      none
    }
  }

  written: Text = if size is some(ml) { "{ml}" } else { "" }

  <div class="jar-size">
    <label for="jar-size">"Jar size"</label>
    // On the field itself, this handler would put the saved size back after every key.
    <div class="input" on.input={begin_typing()}>
      <input
        id="jar-size"
        inputmode="numeric"
        autocomplete="off"
        aria-describedby="jar-unit"
        value={written}
        on.change={enter(value)}
      />
      <span id="jar-unit">"ml"</span>
    </div>
    if @problem is some(message) { <p class="alert danger" role="alert">{message}</p> }
  </div>
  if size is some(ml) { <p class="printed-size">"Jar size: {ml} ml"</p> }
}

pub view Amounts(shelf: Shelf, blend: Blend, size: JarSize) {
  if amounts_for(blend, size) is some(amounts) {
    total = amounts.sum(it => it.ml)
    <ul class="amounts">
      for i, amount in amounts key i {
        <li><b>"{amount.ml} ml"</b>" of {shelf.solvent(amount.solvent).name}"</li>
      }
      <li class="total"><b>"{total} ml"</b>" in all"</li>
    </ul>
    if total < size {
      <p class="muted">
        "That leaves {size - total} ml empty. Don't top it up, since that would change the blend that was tested."
      </p>
    }
  } else {
    <p class="alert warning">
      "The jar is too small to measure this blend in whole ml. It needs at least {blend.total()} ml."
    </p>
  }
}
