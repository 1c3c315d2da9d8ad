// Helpers for the tests that open the page.
import json
import test_tabs { BrowserTab, css, open_tab }
import ./rules/diary { Diary }
import ./store { Saved }

pub fn open_with(diary: Diary) -> BrowserTab {
  tab = open_tab("/")
  tab.store(:unsent, "thread-diary", json.encode(Saved { diary }))
  tab.reload()
  tab
}

pub fn pick_commission(tab: BrowserTab, name: Str) { tab.click(css(".commission", showing: name)) }

// Where a motif is drawn on the cloth.
pub fn place(tab: BrowserTab, name: Str) -> Text? {
  tab.attribute("{name} on the cloth", "transform")
}

pub fn motif_standing(tab: BrowserTab) -> List<Text> { tab.texts(css("#motif-panel .standing")) }

pub fn motif_figures(tab: BrowserTab) -> List<Text> { tab.texts(css("#motif-panel .figures span")) }

pub fn log_stitches(tab: BrowserTab, count: Str, button: Str = "Log stitches") {
  tab.type("Stitches", count)
  tab.click(button)
}

pub fn skein_choices(tab: BrowserTab) -> List<Text> { tab.texts(css(".log option")) }

pub fn problems(tab: BrowserTab) -> List<Text> { tab.texts(css("form [role=alert]")) }

pub fn sell_red_in(tab: BrowserTab, meters: Str) {
  tab.click("Thread box")
  tab.click("Edit Red")
  tab.type("Meters in a skein", meters)
  tab.click("Save color")
}

// The purchases on the screen that's showing.
pub fn purchases(tab: BrowserTab) -> List<Text> { tab.texts(css(".purchase :is(h4, p)")) }

pub fn shopping_list(tab: BrowserTab) -> List<Text> {
  tab.click("Shopping list")
  tab.texts(css(".empty")) + purchases(tab)
}

pub fn standings(tab: BrowserTab) -> List<Text> {
  tab.click("Worktable")
  tab.texts(css(".motifs .standing"))
}
