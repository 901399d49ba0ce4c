// Steps and questions that the page tests share.
import test_tabs { BrowserTab, css }

// What each frog's belly says, as in "? 3 ? 3".
pub fn bellies(tab: BrowserTab) -> Text { tab.texts(css("#pond .size")).join(" ") }
