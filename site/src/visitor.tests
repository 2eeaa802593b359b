// Helpers for using the page as a person would. Spots are given by column and row from the middle.
import json
import random
import test_tabs { BoundingBox, BrowserTab, TestColor, becomes_true, css, open_blank_tab, wait }
import ./night/snowfield
import ./rules/animals { Animal }
import ./rules/duel { Duel }
import ./rules/grid
import ./rules/scene { Move }
import ./search/opponent { Skill }
import ./state/contest { Assists }
import ./views/words

pub fn board() -> Text { css("#board") }

pub fn open_game(is_phone: Bool = false) -> BrowserTab {
  tab = open_blank_tab()
  if is_phone { tab.add_touch_screen() }
  if is_phone { tab.resize(390, 800, pixel_ratio: 2.0) } else { tab.resize(1400, 900) }
  tab.visit("/")
  tab.set_frame_rate(5)
  settle()
  tab
}

// Drawing frames takes most of a test's time.
pub fn calm(tab: BrowserTab) {
  tab.set_reduced_motion(true)
  tab.set_frame_rate(1)
}

// Waits long enough for a frame to be drawn.
pub fn settle() { wait(250ms) }

// Waits until controls that have just appeared take a press.
pub fn take_in() { wait(810ms) }

// This is worked out apart from the page's own layout, so that a slip there shows.
pub fn pixel_of(tab: BrowserTab, column: F64, row: F64) -> (F64, F64) {
  scale = tab.bounding_box(board()).width / 1000.0
  ((500.0 + 106.0 * column + 53.0 * row) * scale, (452.0 + 88.0 * row) * scale)
}

pub fn hover_at(tab: BrowserTab, column: F64, row: F64) {
  (x, y) = pixel_of(tab, column, row)
  tab.point_at(board(), x, y)
}

pub fn click_at(tab: BrowserTab, column: F64, row: F64) {
  hover_at(tab, column, row)
  tab.pointer_down()
  tab.pointer_up()
}

pub fn tap_at(tab: BrowserTab, column: F64, row: F64) {
  (x, y) = pixel_of(tab, column, row)
  tab.finger_down(board(), x, y)
  tab.finger_up()
}

pub type Ink = bare | print | russet | silver | other

pub fn ink_at(tab: BrowserTab, column: F64, row: F64) -> Ink {
  (x, y) = pixel_of(tab, column, row)
  color = tab.color_at(board(), x, y)
  if color.a == 0 { return :bare }
  if is_near(color, 104, 121, 171) { return :print }
  if is_near(color, 200, 72, 22) { return :russet }
  if is_near(color, 28, 104, 178) { :silver } else { :other }
}

// The color at each spot, which shows who stands there, and whether it has a pounce's mark.
pub fn picture(tab: BrowserTab) -> List<TestColor> {
  grid.offsets.map(spot => {
    (x, y) = pixel_of(tab, F64(spot.column), F64(spot.row))
    tab.color_at(board(), x, y)
  })
}

fn is_near(color: TestColor, red: Int, green: Int, blue: Int) -> Bool {
  (color.r - red).abs() + (color.g - green).abs() + (color.b - blue).abs() < 75
}

pub fn status(tab: BrowserTab) -> Text { tab.texts(css(".headline")).join("") }

// Makes an undo from the panel, and waits until it has been shown.
pub fn undo(tab: BrowserTab, animal: Str, route: Str) {
  tab.click(animal)
  tab.click(css(".route", text: route))
  wait(1400ms)
}

pub fn story(tab: BrowserTab) -> List<Text> { tab.texts(css(".story .sentence")) }

// The rival is "cub", "tracker", "elder" or "friend".
pub fn begin_match(tab: BrowserTab, rival: Str, field: Int) {
  tab.click("New match")
  tab.click(css("#{rival}"))
  tab.type(css("#field"), "{field}")
  tab.click("Begin")
  settle()
}

pub fn find_undo(played: Duel, animal: Animal, route: Str) -> Move {
  played.choices().first_where(move => move.animal == animal and words.route(move) == route)
    else panic("that undo isn't offered")
}

pub fn play(edit played: Duel, animal: Animal, route: Str) {
  expect played.undo(find_undo(played, animal, route))
}

// Plays the first field at random, again and again, until a match reaches what's wanted.
pub fn random_match(is_wanted: fn(Duel) -> Bool) -> Duel {
  opening = snowfield.opening(1)
  var rng = random.new(1), played = Duel(opening)
  while not is_wanted(played) {
    if rng.choice(played.choices()) is some(move) {
      expect played.undo(move)
    } else {
      played = Duel(opening)
    }
  }

  played
}

pub fn saved_text(
  played: Duel,
  rival: Skill?,
  field: Int = 1,
  assists: Assists = Assists {},
) -> Text {
  name = if rival is some(skill) { "\"{skill.name}\"" } else { "null" }
  `{"setup":{"field":`
    + "{field}"
    + `,"rival":`
    + name
    + `},"undone":`
    + json.encode(played.undone)
    + `,"assists":`
    + json.encode(assists)
    + "}"
}

// Opens the page on a saved match.
pub fn resume(
  played: Duel,
  rival: Skill? = none,
  field: Int = 1,
  assists: Assists = Assists {},
) -> BrowserTab {
  tab = open_game()
  tab.store(:local, "match", saved_text(played, rival, field, assists))
  tab.reload()
  settle()
  tab
}

pub fn standing(tab: BrowserTab, animal: Animal) -> Text {
  tab.texts(css("#standing-{animal.name}")).join("")
}

// Plays a field by these undos, each followed by the rival's answers, if there's a rival.
pub fn match_of(field: Int, rival: Skill?, undos: [(Animal, Str)]) -> Duel {
  var played = Duel(snowfield.opening(field))
  for (animal, route) in undos {
    play(edit played, animal, route)
    skill = rival else continue
    while played.finish() is none and played.turn == :silver {
      expect played.undo(opponent.reply(played.scene, skill)?.move else panic("Silver has an undo"))
    }
  }

  played
}

// Several undos can have the same sentence, so this reads the saved match too.
pub fn has_story_of(tab: BrowserTab, played: Duel) -> Bool {
  story(tab) == played.undone.map(words.sentence)
    and tab.stored(:local, "match")?.contains(`"undone":` + json.encode(played.undone)) == true
}

pub type Pointer = mouse | finger

// Begins a press at a place in the window, whatever is there.
pub fn put_down(tab: BrowserTab, pointer: Pointer, place: (F64, F64)) {
  surface = if tab.count(css("dialog")) == 0 { css("html") } else { css("dialog") }
  corner = tab.bounding_box(surface)
  (x, y) = (place.0 - corner.x, place.1 - corner.y)
  if pointer == :finger { return tab.finger_down(surface, x, y) }
  tab.point_at(surface, x, y)
  tab.pointer_down()
}

pub fn lift(tab: BrowserTab, pointer: Pointer) {
  if pointer == :finger { tab.finger_up() } else { tab.pointer_up() }
}

pub fn press_at(tab: BrowserTab, pointer: Pointer, place: (F64, F64)) {
  put_down(tab, pointer, place)
  lift(tab, pointer)
}

// A desktop's window for a mouse, and a phone's for a finger.
pub fn open_for(pointer: Pointer) -> BrowserTab {
  tab = open_game(is_phone: pointer == :finger)
  if pointer == :finger { tab.resize(390, 844) } else { tab.resize(1280, 800) }
  tab
}

pub fn middle_of(box: BoundingBox) -> (F64, F64) {
  (box.x + box.width / 2.0, box.y + box.height / 2.0)
}

// What the page says, what has the focus, and what's saved.
pub fn snapshot(tab: BrowserTab) -> (Text, List<Text>, Text?) {
  (tab.screen(), tab.texts(css(":focus, .previewed")), tab.stored(:local, "match"))
}

// Call this just as some controls have changed. It presses each place at once, and again as the 0.8
// seconds are about to end, and then holds a press until they're long over. None may do anything.
pub fn expect_ignored(tab: BrowserTab, pointer: Pointer, places: [(F64, F64)]) {
  untouched = snapshot(tab)
  for delay in [0ms, 780ms] {
    wait(delay)
    for place in places {
      press_at(tab, pointer, place)
      expect snapshot(tab) == untouched
    }
  }

  put_down(tab, pointer, places.last() else panic("there's something to press"))
  wait(2s)
  lift(tab, pointer)
  wait(1s)
  expect snapshot(tab) == untouched
}

// Begins a match, and makes each of its undos that's a person's from the panel.
pub fn play_out(tab: BrowserTab, played: Duel, rival: Skill?, field: Int) {
  begin_match(tab, rival?.name else "friend", field)
  for move in reverse played.undone {
    if rival is not none and move.animal.side == :silver { continue }
    expect becomes_true(10s, () => tab.count(css(".ready")) > 0)
    tab.click(words.full_name(move.animal))
    tab.click(css(".route", text: words.route(move)))
  }

  expect becomes_true(10s, () => tab.count(css(".ready, .ending")) > 0)
  expect has_story_of(tab, played)
}
