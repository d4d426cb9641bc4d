// Steps that the page tests share.
import test_tabs { BrowserTab, css, open_tab }

pub fn open_meeting(agenda: Str, notes: Str) -> BrowserTab {
  tab = open_tab("/")
  tab.click("Paste")
  tab.type("Agenda", agenda)
  tab.type("Your notes", notes)
  tab.click("Pair them up")
  tab
}

pub fn choose(tab: BrowserTab, menu: Str, choice: Str) {
  tab.click(menu)
  tab.click(css("[role=menuitem]", text: choice))
}

pub fn stamps(tab: BrowserTab) -> List<Text> { tab.texts(css(".item .stamp")) }
pub fn questions(tab: BrowserTab) -> List<Text> { tab.texts(css(".question h3 span")) }
