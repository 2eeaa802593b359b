// Opens the page, uses its panel as a person would, and reads what it says and saves.
import json
import test_tabs { BrowserTab, becomes_true, css, open_blank_tab, wait }
import ../../rules/animals { Animal }
import ../../views/words
import ./matches { Match }
import ./pressing { Pointer }

// With nothing to put there first, it opens on what the browser has saved already.
pub fn open_game(is_phone: Bool = false, saved: Str? = none) -> BrowserTab {
  tab = open_blank_tab()
  if is_phone { tab.add_touch_screen() }
  if is_phone { tab.resize(390, 800, pixel_ratio: 2.0) } else { tab.resize(1400, 900) }
  if saved is not none { tab.store(:local, "match", saved) }
  tab.visit("/")
  tab.set_frame_rate(5)
  settle()
  tab
}

pub fn resume(played: Match, is_phone: Bool = false) -> BrowserTab {
  open_game(is_phone, saved: played.saved_text())
}

// Saves a match as another tab would.
pub fn save_elsewhere(tab: BrowserTab, played: Match, is_heard: Bool = true) {
  tab.store(:local, "match", played.saved_text(), is_heard)
}

// Drawing frames takes most of a test's time.
pub fn calm(tab: BrowserTab) {
  tab.set_reduced_motion(true)
  tab.set_frame_rate(1)
}

// Waits long enough for a frame to be drawn.
pub fn settle() { wait(250ms) }

// Waits until controls that have just appeared take a press.
pub fn take_in() { wait(810ms) }

pub fn status(tab: BrowserTab) -> Text { tab.texts(css(".headline")).join("") }

// Makes an undo from the panel, and waits until it has been shown.
pub fn undo(tab: BrowserTab, animal: Str, route: Str) {
  tab.click(animal)
  tab.click(css(".route", text: route))
  wait(1400ms)
}

pub fn story(tab: BrowserTab) -> List<Text> { tab.texts(css(".story .sentence")) }

// The rival is "cub", "tracker", "elder" or "friend".
pub fn begin_match(tab: BrowserTab, rival: Str, field: Int) {
  tab.click("New match")
  tab.click(css("#{rival}"))
  tab.type(css("#field"), "{field}")
  tab.click("Begin")
  settle()
}

// Begins a match, and makes each of its undos that's a person's from the panel.
pub fn play_out(tab: BrowserTab, played: Match) {
  begin_match(tab, played.rival?.name else "friend", played.field)
  for move in reverse played.duel.undone {
    if played.rival is not none and move.animal.side == :silver { continue }
    expect becomes_true(10s, () => tab.count(css(".ready")) > 0)
    tab.click(words.full_name(move.animal))
    tab.click(css(".route", text: words.route(move)))
  }

  expect becomes_true(10s, () => tab.count(css(".ready, .ending")) > 0)
  expect has_story_of(tab, played)
}

// Several undos can have the same sentence, so this reads the saved match too.
pub fn has_story_of(tab: BrowserTab, played: Match) -> Bool {
  story(tab) == played.duel.undone.map(words.sentence)
    and tab.stored(:local, "match")?.contains(`"undone":` + json.encode(played.duel.undone)) == true
}

pub fn standing(tab: BrowserTab, animal: Animal) -> Text {
  tab.texts(css("#standing-{animal.name}")).join("")
}

// A desktop's window for a mouse, and a phone's for a finger.
pub fn open_for(pointer: Pointer, saved: Str? = none) -> BrowserTab {
  tab = open_game(is_phone: pointer == :finger, saved)
  if pointer == :finger { tab.resize(390, 844) } else { tab.resize(1280, 800) }
  tab
}
