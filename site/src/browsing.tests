// Helpers for the page's tests.
import json
import test_tabs { BrowserTab, css, open_tab }
import ./fixtures { small_job }
import ./job { Job }
import ./reading { Entry }

pub const weights_warning = "Take every weight off the rotor before the trial."

pub fn open_job(job: Job) -> BrowserTab { open_saved(json.encode(job)) }

pub fn open_saved(job_text: Str) -> BrowserTab {
  tab = open_tab("/")
  tab.store(:unsent, "job", job_text)
  tab.reload()
  tab
}

// The small job, before its trial.
pub fn open_untried() -> BrowserTab {
  var rotor = small_job().rotor.emptied(12)
  rotor.block(9)
  open_job(Job { rotor, first: Entry { size: 4.0, angle: 0.0 }, limit: 0.5 })
}

// The small job, with one of the tray's weights as its trial weight.
pub fn open_tray_trial(size: Str) -> BrowserTab {
  tab = open_untried()
  tab.type("From the tray", size)
  enter_reading(tab, "Trial run", "5", "36.9")
  tab.type("In hole", "4")
  tab
}

// The small job with its runs typed in, so that Undo and the browser both remember the keys.
pub fn type_small_job() -> BrowserTab {
  tab = open_job(Job { rotor: small_job().rotor, limit: 0.5 })
  enter_small_runs(tab)
  tab
}

// With no hole given, it leaves "In hole" as it is.
pub fn enter_small_runs(tab: BrowserTab, in_hole: Str? = "4") {
  enter_reading(tab, "First run", "4", "0")
  tab.type("Trial weight", "2")
  if in_hole is some(number) { tab.type("In hole", number) }
  enter_reading(tab, "Trial run", "5", "36.9")
}

pub fn enter_reading(tab: BrowserTab, run: Str, size: Str, angle: Str) {
  tab.type("{run} size", size)
  tab.type("{run} angle", angle)
}

// If the page asks which weights are on the rotor, the caller has to answer.
pub fn enter_check(tab: BrowserTab, size: Str, angle: Str) {
  enter_reading(tab, "Check run", size, angle)
  tab.press("enter")
}

pub fn record_as_suggested(tab: BrowserTab, size: Str, angle: Str) {
  enter_check(tab, size, angle)
  tab.click("As suggested")
}

pub fn shown_reading(tab: BrowserTab, run: Str) -> Text {
  "{tab.value("{run} size")} at {tab.value("{run} angle")}"
}

pub fn expect_tray_trial(tab: BrowserTab, mass: Str) {
  expect tab.value("Trial weight") == mass
  expect tab.value("From the tray").to_float() == mass.to_float()
  expect tab.texts(css("#trial-source")) == ["The {mass} g trial weight is from the tray."]
}

pub fn expect_typed_trial(tab: BrowserTab, mass: Str) {
  expect tab.value("Trial weight") == mass and tab.value("From the tray") == ""
  expect tab.count(css("#trial-source")) == 0
}

pub fn pick_offer(tab: BrowserTab, title: Str) { tab.click(css(".offer b", text: title)) }

// An offer's label is its title and then its figure, as in "1 weight 0.50 mm/s".
pub fn offer_labels(tab: BrowserTab) -> List<Text> { tab.texts(css(".offer")) }

pub fn offer_titles(tab: BrowserTab) -> List<Text> { tab.texts(css(".offer b")) }

pub fn offer_figures(tab: BrowserTab) -> List<Text> { tab.texts(css(".offer span")) }

pub fn chosen_title(tab: BrowserTab) -> Text {
  [title] = tab.texts(css(`[aria-selected="true"] b`)) else panic("just one offer has to be chosen")
  title
}

pub fn listed(tab: BrowserTab) -> List<Text> { tab.texts(css(".steps .words")) }

pub fn expect_advice(tab: BrowserTab, per_gram: Str, figures: [Str]) {
  expect tab.has_text(css("#response"), "Each gram adds {per_gram} mm/s")
  expect offer_figures(tab) == figures.map(figure => "{figure} mm/s")
}

// This is what the small job advises.
pub fn expect_advice_from_2_g(tab: BrowserTab) {
  expect_advice(tab, "1.5", ["0.50", "0.13", "0.06"])
  expect listed(tab) == ["Remove the 2 g trial weight from hole 4", "Add 3 g to hole 7"]
}

pub fn predicted(tab: BrowserTab) -> Text { tab.texts(css("#predicted")).join("") }

// Whether the tip of the arrow that `selector` finds is at this point of the drawing.
pub fn points_to(tab: BrowserTab, selector: Str, x: F64, y: F64) -> Bool {
  path = tab.attribute(css(selector), "d") else panic("there's no such arrow")
  ["M", tip_x, tip_y, ..] = path.words().list() else panic("the path has another form")
  tip_x.to_float() is some(a) and tip_y.to_float() is some(b) and (a - x).hypot(b - y) < 0.5
}

pub fn hole(number: Int) -> Text { css("#hole-{number}") }

pub fn bin(mass: Str) -> Text { css(`.bin[aria-label^="` + mass + `,"]`) }

pub fn place(tab: BrowserTab, mass: Str, number: Int) {
  tab.click(bin(mass))
  tab.click(hole(number))
}

pub fn log_as(tab: BrowserTab, name: Str) {
  tab.click("Log this rotor")
  tab.type("Name", name)
  tab.click("Log it")
}

// What the newest record shows, a column at a time.
pub fn logged(tab: BrowserTab) -> List<Text> { tab.texts(css("#log tbody td"))[..8] }
