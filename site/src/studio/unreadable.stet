// Saved text that couldn't be read. It's kept until she gives it up, since someone may mend it.
import storage
import ../rules/painting { Outcome }
import ./saving

// Where a slot puts text that it couldn't read, as it saves over it.
live set_aside =
  storage.slot("studio.unread", "", from_text: as_found, to_text: as_is, area: :unsent)

fn as_is(raw: Text) -> Text { raw }

fn as_found(raw: Str) -> Text? { Text(raw) }

pub live has_any = saving.is_unreadable or not @set_aside.value.is_empty()

pub fn text() -> Text {
  if saving.is_unreadable { saving.stored_text() } else { @set_aside.value }
}

// It's outdated if other text has been set aside since she was asked about this.
pub fn erase_set_aside(shown: Str) -> Outcome {
  @set_aside.change(it => {
    if it == shown { it.clear() }
    if it.is_empty() { :saved } else { :outdated }
  })
}
