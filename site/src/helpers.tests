import test_tabs { BrowserTab, TestColor, css, open_blank_tab, open_tab, role, wait }
import ./rules/face { Face, Feature }
import ./words

// Few frames are enough for a test, and each one paints two dozen faces.
fn slowed(tab: BrowserTab) -> BrowserTab {
  tab.set_frame_rate(2)
  tab
}

// A tab that hasn't loaded the page yet.
pub fn new_tab() -> BrowserTab { slowed(open_blank_tab()) }

// Tabs of one browser share what's saved.
pub fn open_address(address: Str, browser: Str = "tab") -> BrowserTab {
  slowed(open_tab(address, browser: browser))
}

// She's patient, since the link has no mood.
pub fn open_sitting(number: Int) -> BrowserTab { open_address("/?sitting={number}") }

// A second look at the sitting that's already open.
pub fn open_another_tab() -> BrowserTab { open_address("/") }

pub fn open_on_phone(number: Int) -> BrowserTab {
  tab = new_tab()
  tab.add_touch_screen()
  tab.resize(390, 664)
  tab.visit("/?sitting={number}")
  tab
}

pub fn send_sheet(tab: BrowserTab) {
  tab.click("Send her a sheet")
  wait(2s)
}

pub fn send_sheets(tab: BrowserTab, count: Int) {
  for _ in 0..count { send_sheet(tab) }
}

// Jiggles everything for this many sheets, and leaves it jiggling. Four are often enough for a pair
// to be printed, and eight are a whole roll when she's patient.
pub fn send_wide_sheets(tab: BrowserTab, count: Int) {
  tab.click("Jiggle all")
  send_sheets(tab, count)
}

// Reads a dialog's warning and presses its button, and then waits for the sliders to take clicks.
pub fn confirm(tab: BrowserTab, button: Str) {
  wait(600ms)
  tab.click(button)
  wait(600ms)
}

pub fn begin_sitting(tab: BrowserTab, number: Int) {
  tab.click("New sitting")
  tab.type("Sitting number", "{number}")
  confirm(tab, "Begin")
}

pub fn take_portrait(tab: BrowserTab) {
  tab.click("Take the portrait")
  confirm(tab, "Press the shutter")
}

pub fn turn_to(tab: BrowserTab, number: Int) { tab.click(role(:tab, "Sheet {number}")) }

pub fn open_pairs(tab: BrowserTab) { tab.click(css(".baths [role=tab]:nth-of-type(2)")) }

pub fn open_strips(tab: BrowserTab) { tab.click(role(:tab, "Strips")) }

pub fn choose_levels(tab: BrowserTab, feature: Feature, levels: [Int]) {
  open_strips(tab)
  tab.type("Kind of strip", "Level strip")
  tab.type("Feature to test", feature.label)
  for i, level in levels { tab.type("Level {i + 1}", words.signed(level)) }
}

pub fn choose_corners(tab: BrowserTab, pair: Str) {
  open_strips(tab)
  tab.type("Kind of strip", "Corner strip")
  tab.type("Pair to test", pair)
}

pub fn send_strip(tab: BrowserTab) {
  tab.click(css(".sending > button"))
  wait(2s)
}

pub fn ask_levels(tab: BrowserTab, feature: Feature, levels: [Int]) {
  choose_levels(tab, feature, levels)
  send_strip(tab)
}

pub fn ask_corners(tab: BrowserTab, pair: Str) {
  choose_corners(tab, pair)
  send_strip(tab)
}

// What a feature's slider says about its open levels, which is nothing until a strip narrows them.
pub fn open_words(tab: BrowserTab, feature: Feature) -> Text {
  tab.texts(css("[data-feature={feature.name}] .open-words")).join("\n")
}

// The caption of each face on the open strip that has a circle drawn on it.
pub fn circled_on_strip(tab: BrowserTab) -> List<Text> { tab.texts(css(".strip li:has(.pencil)")) }

pub fn jiggle_only(tab: BrowserTab, features: [Feature]) {
  tab.click("Jiggle none")
  for feature in features { tab.type("{feature.label} jiggle", "10") }
}

// Reads a face back from a label such as "Circled: Eyes −2, Smile +4".
fn face_in(label: Str) -> Face {
  (levels, _) = label.cut('.')
  var shown = Face {}
  for feature in Feature.all {
    (_, some(rest)) = levels.cut_text("{feature.label} ") else continue
    shown.set(feature, rest.cut(',').0.replace("−", "-").to_int() else panic("no level in {label}"))
  }

  shown
}

// The text of the one element that the selector matches.
fn text_of(tab: BrowserTab, selector: Str) -> Text {
  [text] = tab.texts(css(selector)) else panic("there should be just one {selector}")
  text
}

pub fn heading(tab: BrowserTab) -> Text { text_of(tab, ".terms") }

pub fn tip_text(tab: BrowserTab) -> Text { text_of(tab, ".tip") }

pub fn verdict_mark(tab: BrowserTab) -> Text { text_of(tab, "#verdict h2") }

// The words and the figure under a feature's name in the studio.
pub fn lean(tab: BrowserTab, feature: Feature) -> Text {
  text_of(tab, "[data-feature={feature.name}] .lean")
}

pub const print_canvas = ".tray canvas"

pub fn print_caption(tab: BrowserTab) -> Text { text_of(tab, ".tray figcaption") }

// What a screen reader hears in place of the print.
pub fn print_label(tab: BrowserTab) -> Text { tab.name_of(css(print_canvas)) }

pub fn printed_face(tab: BrowserTab) -> Face { face_in(print_label(tab)) }

pub fn printed_levels(tab: BrowserTab, features: [Feature]) -> List<Int> {
  shown = printed_face(tab)
  features.map(feature => Int(shown.level(feature)))
}

// The counts of the pair that's open under Pairs, in the order of `Corner.all`.
pub fn corner_counts(tab: BrowserTab) -> List<Text> { tab.texts(css(".corners strong")) }

pub const slider_labels: List<Text> =
  Feature.all.flat_map(feature => ["{feature.label} pose", "{feature.label} jiggle"]) + ["Contrast"]

// Where every slider is, or each one of a kind such as "pose", in the order of `slider_labels`.
pub fn slider_values(tab: BrowserTab, kind: Str = "") -> List<Int> {
  slider_labels
    .filter(label => label.ends_with(kind))
    .map(label => tab.value(label).to_int() else panic("{label} has no number"))
}

const sitting_key = "perfect-smile"

// The sitting, as the browser holds it.
pub fn saved_in(tab: BrowserTab) -> Text {
  tab.stored(:local, sitting_key) else panic("nothing is saved")
}

// What the browser holds for sitting 42, once this many sheets have been sent with the sliders as
// they start. Players have this text saved, so it has to go on meaning the same.
pub fn saved_text(sheets: Int, portrait: Str = "") -> Text {
  setup = `{"pose":{"levels":[0,0,0,0,0,0,0,0,0]},"jiggles":[10,10,10,0,0,10,0,0,10]}`
  sent = List.filled(sheets, Text(setup)).join(",")
  "\{\"diary\":\{\"number\":42,\"mood\":\"patient\",\"sent\":[{sent}]{portrait}},\"setup\":{setup}}"
}

// Players have these saved too. In sitting 42 she wants the smile at 7.
pub const saved_level_strip =
  `{"question":{"levels":["smile",[9,3,7,5]]},"pose":{"levels":[0,0,0,0,0,0,0,0,0]}}`

pub const saved_corner_strip =
  `{"question":{"corners":{"first":"eyes","second":"smile"}},"pose":{"levels":[0,0,0,2,0,0,0,0,0]}}`

pub fn with_strips(saved: Str, strips: [Str]) -> Text {
  saved.replace(`]},"setup"`, "],\"strips\":[{strips.join(",")}]},\"setup\"")
}

// Saves a sitting as an earlier visit would have, for the next visit to find.
pub fn save(tab: BrowserTab, saved: Str) { tab.store(:local, sitting_key, saved) }

// Saves a sitting as another tab would, and leaves this one out of date.
pub fn save_unheard(tab: BrowserTab, saved: Str) {
  tab.store(:local, sitting_key, saved, is_heard: false)
}

// The faces on the open sheet.
pub fn sheet_faces(tab: BrowserTab) -> List<Face> {
  List.filled_by(24, i => face_in(tab.name_of(css(".frames li:nth-child({i + 1}) canvas"))))
}

// The numbers of the frames that have a circle drawn on them.
pub fn circled_numbers(tab: BrowserTab) -> List<Int> {
  tab.texts(css(".frames li:has(.pencil) .edge")).filter_map(text => text.to_int())
}

// Whether the feature has a bar of this kind for each level, that counts these and stands on the
// floor.
pub fn has_bars(tab: BrowserTab, feature: Feature, kind: Str, levels: [Int], tallest: Int) -> Bool {
  bars = List.filled_by(21, i => {
    height = levels.count(level => level == i - 10)
    "[data-feature={feature.name}] rect.{kind}[x='{i}.1'][y='{tallest - height}'][height='{height}']"
  })

  tab.count(css(bars.join(", "))) == 21
}

// The colors down the middle of a portrait's mouth.
pub fn mouth_colors(tab: BrowserTab, canvas: Str) -> List<Int> {
  box = tab.bounding_box(css(canvas))
  List.filled_by(
    8,
    i => tab.color_at(css(canvas), box.width / 2.0, box.height * (0.63 + 0.02 * F64(i))).g,
  )
}

// A portrait's color at a point of the upright face, which is given in anatomy's units.
pub fn color_in_portrait(tab: BrowserTab, canvas: Str, x: F64, y: F64) -> TestColor {
  scale = tab.bounding_box(css(canvas)).width / 176.0
  tab.color_at(css(canvas), (x + 88.0) * scale, (y + 86.0) * scale)
}

// A plate's color at a point of the face, which is given in anatomy's units.
pub fn color_on_plate(tab: BrowserTab, label: Str, x: F64, y: F64) -> TestColor {
  scale = tab.bounding_box(role(:img, label)).width / 156.0
  tab.color_at(role(:img, label), (x + 78.0) * scale, (y + 70.0) * scale)
}

// Whether the line between a portrait's closed lips is where a smile at this level puts it.
pub fn is_painted_smiling(tab: BrowserTab, canvas: Str, level: Int) -> Bool {
  color_in_portrait(tab, canvas, 0.0, 34.0 + 0.45 * F64(level)).g < 40
}

// How full a meter is drawn, from 0 to 1.
pub fn meter_reading(tab: BrowserTab, meter: Str) -> F64 {
  style = tab.attribute(css("{meter} i"), "style") else panic("a meter has a width")
  percent = style.strip_prefix("width: ")?.strip_suffix("%;")?.to_float()
  (percent else panic("no width in {style}")) / 100.0
}

// The level on a feature's scale that's at this distance across the window.
pub fn level_under(tab: BrowserTab, feature: Feature, x: F64) -> F64 {
  scale = tab.bounding_box(css("[data-feature={feature.name}] .scale"))
  ((x - scale.x) / scale.width * 21.0 - 10.5).round_to(1)
}
