import json
import test_tabs { BrowserTab, open_blank_tab }
import ./rules/job { Job }

// Opens the page as someone who has this job saved.
pub fn open_with(job: Job) -> BrowserTab {
  tab = open_blank_tab()
  tab.visit("/")
  tab.store(:local, "job", json.encode(job))
  tab.reload()
  tab
}
