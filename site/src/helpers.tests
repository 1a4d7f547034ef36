import json
import test_tabs { BrowserTab, css, open_blank_tab }
import ./rules/helpers as jobs { outline }
import ./rules/job { Job }

// Opens the page as someone who has this job saved.
pub fn open_with(job: Job, has_touch_screen: Bool = false) -> BrowserTab {
  tab = open_blank_tab()
  if has_touch_screen { tab.add_touch_screen() }
  tab.visit("/")
  tab.store(:local, "job", json.encode(job))
  tab.reload()
  tab
}

pub fn enter(tab: BrowserTab, field: Str, text: Str) {
  tab.type(field, text)
  tab.press("enter")
}

pub fn choose_file(tab: BrowserTab, name: Str, text: Str) {
  tab.add_file(name, "application/json", text.bytes)
  tab.type(css("input[type=file]"), name)
}

pub fn saved_job(tab: BrowserTab) -> Job {
  json.try_decode<Job>(tab.stored(:local, "job") else "") else panic("no job is saved")
}

// The saved job's columns, such as "A M1 | M1 B".
pub fn columns(tab: BrowserTab) -> Text { outline(saved_job(tab)) }
