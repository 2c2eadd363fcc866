// If the browser loses her records or won't take them, she has to be told for as long as it
// matters.
import test_tabs { BrowserTab, css, open_tab }
import ./steps { answer, text_of }

with test_tabs

fn warnings(tab: BrowserTab) -> Text { text_of(tab, "[role=alert]") }

test "a trial that couldn't be saved is warned of, even if an earlier warning was dismissed" {
  tab = open_tab("/")
  tab.set_storage_full(true)
  answer(tab, "Untouched", "Unchanged")
  if tab.is_visible("Dismiss") { tab.click("Dismiss") }
  answer(tab, "Lifted", "Swelled")
  expect warnings(tab).contains("couldn't be saved")
  tab.reload()
  expect tab.browser_messages() == ["Leave site?"]
}
