// Opens the page, uses its panel as a person would, and reads what it says and saves.
import json
import test_tabs { BrowserTab, becomes_true, css, open_blank_tab, wait }
import ../../rules/animals { Animal }
import ../../views/words
import ./matches { Match }

// A desktop is pressed with a mouse, and a phone with a finger.
pub type Device = desktop | phone

// Unless it's given a saved text, it opens on whatever the browser has saved already.
pub fn open_game(device: Device = :desktop, saved: Str? = none) -> BrowserTab {
  tab = open_blank_tab()
  match device {
    :desktop => tab.resize(1280, 800)
    :phone => {
      tab.add_touch_screen()
      tab.resize(390, 844, pixel_ratio: 2.0)
    }
  }

  if saved is not none { tab.store(:local, "match", saved) }
  tab.visit("/")
  tab.set_frame_rate(5)
  settle()
  tab
}

pub fn resume(played: Match, device: Device = :desktop) -> BrowserTab {
  open_game(device, saved: played.saved_text())
}

// Saves a match as another tab would.
pub fn save_elsewhere(tab: BrowserTab, played: Match, is_heard: Bool = true) {
  tab.store(:local, "match", played.saved_text(), is_heard)
}

// Drawing frames takes most of a test's time.
pub fn calm(tab: BrowserTab) {
  tab.set_reduced_motion(true)
  tab.set_frame_rate(1)
}

// Waits long enough for a frame to be drawn.
pub fn settle() { wait(250ms) }

// Waits until controls that have just appeared take a press.
pub fn take_in() { wait(810ms) }

pub fn await_the_ending(tab: BrowserTab) {
  expect becomes_true(5s, () => tab.count(css(".ending")) == 1)
}

pub fn row_for(route: Str) -> Text { css(".route", text: route) }

// Makes an undo from the panel, and waits until it has been shown.
pub fn undo(tab: BrowserTab, animal: Str, route: Str) {
  tab.click(animal)
  tab.click(row_for(route))
  wait(1400ms)
}

// The rival is "cub", "tracker", "elder" or "friend".
pub fn begin_match(tab: BrowserTab, rival: Str, field: Int) {
  tab.click("New match")
  tab.click(css("#{rival}"))
  tab.type(css("#field"), "{field}")
  tab.click("Begin")
  settle()
}

// Begins a match, and makes each of its undos that's a person's from the panel.
pub fn play_out(tab: BrowserTab, played: Match) {
  begin_match(tab, played.rival?.name else "friend", played.field)
  for move in reverse played.duel.undone {
    if played.rival is not none and move.animal.side == :silver { continue }
    expect becomes_true(10s, () => tab.count(css(".ready")) > 0)
    tab.click(words.full_name(move.animal))
    tab.click(row_for(words.route(move)))
  }

  expect becomes_true(10s, () => tab.count(css(".ready, .ending")) > 0)
  expect has_story_of(tab, played)
}

pub fn status(tab: BrowserTab) -> Text { tab.texts(css(".headline")).join("") }

pub fn standing(tab: BrowserTab, animal: Animal) -> Text {
  tab.texts(css("#standing-{animal.name}")).join("")
}

// The picked animal, and then the route of any undo that's previewed.
pub fn previewed(tab: BrowserTab) -> List<Text> { tab.texts(css(".offers h2, .previewed .route")) }

pub fn story(tab: BrowserTab) -> List<Text> { tab.texts(css(".story .sentence")) }

// The numbers of the undos that are marked as true, from the first that was made.
pub fn marked(tab: BrowserTab) -> List<Int> {
  var numbers = List<Int>()
  for i, line in tab.texts(css(".story button")).reversed() {
    if line.ends_with(" Really happened.") { numbers.push(i + 1) }
  }

  expect tab.count(css(".true-undo")) == numbers.size
  numbers
}

pub fn saved_match(tab: BrowserTab) -> Text? { tab.stored(:local, "match") }

// Several undos can have the same sentence, so this reads the saved match too.
pub fn has_story_of(tab: BrowserTab, played: Match) -> Bool {
  story(tab) == played.duel.undone.map(words.sentence)
    and saved_match(tab)?.contains(`"undone":` + json.encode(played.duel.undone)) == true
}

pub fn has_counts(tab: BrowserTab, take_backs: Int, hints: Int) -> Bool {
  saved_match(tab)?.contains("\"take_backs\":{take_backs},\"hints\":{hints},") == true
}
