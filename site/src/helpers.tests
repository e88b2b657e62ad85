// Steps and questions that the page's tests share.
import test_tabs { BrowserTab, css }

// The counts of on time, early or late, misses, false alarms and flagged spells.
pub fn scorecard(tab: BrowserTab) -> Text { tab.texts(css(".scorecard dd")).join(" ") }

pub fn findings(tab: BrowserTab) -> List<Text> { tab.texts(css(".finding h3")) }
