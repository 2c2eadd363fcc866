// Keeps the paintings in this browser, and notices when this tab has missed another's save.
import storage
import ../collection { Collection }

const key = "studio"

// A lost trial could mean repeating one that did damage, so this area outlasts a browser's crash.
live saved = storage.slot(key, Collection(), area: :unsent, shows_notice: false)

pub live paintings = @saved.value
pub live is_unreadable = @saved.is_unreadable
pub live has_unsaved_changes = @saved.has_failed

// Every change to the paintings goes through here. No view may call it, since a closure could
// replace a whole painting and so go around its claims.
internal fn save<R: Owned>(make_change: pure fn(edit Collection) -> R) -> R {
  // This save may fail, and the tab may not have heard yet of the last one.
  look_for_a_missed_save()
  @saved.change(make_change)
}

internal fn stored_text() -> Text { Storage.get(:unsent, key) else "" }

// A tab is behind if another has saved while it held changes that it couldn't. Unlike one that just
// hasn't heard yet, it won't catch up by waiting: `saved` then takes in no other tab's changes, and
// won't save over them. A slot doesn't say when that has happened, so this watches the stored text.
pub live is_behind = @has_unsaved_changes and @has_text_changed

var text_before_unsaved = ""
var has_text_changed = false
live other_tabs = storage.watch(key, on.outside_change: look_for_a_missed_save())

fn look_for_a_missed_save() {
  text = stored_text()
  if not @has_unsaved_changes { @text_before_unsaved = text }
  @has_text_changed = text != @text_before_unsaved
}
