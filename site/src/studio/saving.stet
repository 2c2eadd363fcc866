// Keeps the paintings in this browser, and knows when this tab's aren't the ones that are saved.
import storage
import ../collection { Collection }

const key = "studio"

// A lost trial could mean repeating one that did damage, so this area outlasts a browser's crash.
live saved = storage.slot(key, Collection(), area: :unsent, shows_notice: false)

// While `saved` holds changes that it couldn't save, it takes in no other tab's, and won't save
// over them. This goes on following what the browser holds, to tell when that has happened.
live saved_text = storage.slot(key, "", from_text: as_found, to_text: as_is, area: :unsent)
var text_before_unsaved = ""

fn as_is(text: Text) -> Text { text }

fn as_found(text: Str) -> Text? { Text(text) }

pub live paintings = @saved.value
pub live is_unreadable = @saved.is_unreadable
pub live has_unsaved_changes = @saved.has_failed
pub live is_behind = @has_unsaved_changes and @saved_text.value != @text_before_unsaved

internal fn stored_text() -> Text { Storage.get(:unsent, key) else "" }

// Every change to the paintings goes through here. No view may call it, since a closure could
// replace a whole painting and so go around its claims.
internal fn save<R: Owned>(make_change: pure fn(edit Collection) -> R) -> R {
  @saved_text.read_again()
  if not @has_unsaved_changes { @text_before_unsaved = @saved_text.value }
  @saved.change(make_change)
}
