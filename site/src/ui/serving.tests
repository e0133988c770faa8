import random
import test_tabs { BrowserTab, TestColor, css, open_tab, wait }
import ../baker { Point, choose_limit, draw, open_empty, save_file, settle }

with test_tabs

fn knock_out(tab: BrowserTab) {
  settle()
  tab.set_frame_rate(4)
  tab.click("Knock on the mold")
  wait(4s)
}

// The color at a point of the picture, which is 1200 wide.
fn scene_color(tab: BrowserTab, x: F64, y: F64) -> TestColor {
  scale = tab.bounding_box(css("#table")).width / 1200.0
  tab.color_at(css("#table"), x * scale, y * scale)
}

// The cake is seen at a slant, and the middle of its top is at 600, 490.
fn top_color(tab: BrowserTab, point: Point) -> TestColor {
  scene_color(tab, 600.0 + point.0 * 1.033, 490.0 + point.1 * 0.806)
}

fn is_golden(color: TestColor) -> Bool { color.r > 215 and 145 < color.g < 190 and color.b < 90 }
fn is_browned(color: TestColor) -> Bool { color.g < 120 and color.b < 40 }

test "an L reads as an L on the cake, raised and browned" {
  tab = open_empty()
  tab.type("Width", "21")
  draw(tab, [(-50.0, -70.0), (-50.0, 70.0)])
  draw(tab, [(-50.0, 70.0), (50.0, 70.0)])
  knock_out(tab)
  expect is_browned(top_color(tab, (-48.0, 0.0))) and is_browned(top_color(tab, (20.0, 72.0)))
  expect is_golden(top_color(tab, (50.0, 0.0))) and is_golden(top_color(tab, (20.0, -70.0)))

  // The next cake comes from the mold as it is then.
  tab.click("Back to the bench")
  tab.click("Undo")
  knock_out(tab)
  expect is_browned(top_color(tab, (-48.0, 0.0))) and is_golden(top_color(tab, (20.0, 72.0)))
}

test "the cake on the plate is as tall as the hollow is deep" {
  set_time_limit(2m)

  // Ten millimeters lift the top by as much as 40 cells along it would.
  (key, shift) = each(("end", -40.0), ("home", 40.0))
  tab = open_empty()
  tab.type("Width", "21")
  draw(tab, [(-50.0, 0.0), (50.0, 0.0)])
  tab.press_in("Depth", key)
  knock_out(tab)
  expect is_browned(top_color(tab, (20.0, shift + 2.0))) and is_golden(top_color(tab, (20.0, 2.0)))
}

test "a cake from a flawed mold comes with a warning" {
  tab = open_empty()
  tab.type("Width", "3")
  draw(tab, [(0.0, -180.0), (0.0, -220.0)])
  knock_out(tab)
  expect tab.has_text(css("p.warning"), "still has 12 weak spots,")
  tab.press("escape")
  tab.click("Repair all")
  knock_out(tab)
  expect tab.count(css("p.warning")) == 0
}

test "a flawed cake keeps its warning when another tab repairs the mold" {
  set_time_limit(2m)
  tab = open_empty()
  tab.type("Width", "3")
  draw(tab, [(-40.0, 0.0), (40.0, 0.0)])
  knock_out(tab)
  other = open_tab("/")
  settle()
  other.click("Repair all")
  settle()
  expect tab.has_text(css("dialog"), "still has 1 weak spot,")
}

test "the warning is about the cake on the plate, whatever happens at the bench" {
  set_time_limit(3m)
  (width, count) = each(("5", 1), ("9", 0))
  tab = open_empty()
  tab.type("Width", width)
  draw(tab, [(-40.0, 0.0), (40.0, 0.0)])
  knock_out(tab)
  other = open_tab("/")
  for limit in [1.0, 2.2] {
    choose_limit(other, limit)
    expect is_warned_of(tab, count)
  }

  for change in ["Mid-Autumn", "Lotus", "More repeats", "Blank mold"] {
    other.click(change)
    expect is_warned_of(tab, count)
  }
}

fn is_warned_of(tab: BrowserTab, count: Int) -> Bool {
  settle()
  if count == 0 { return tab.count(css("p.warning")) == 0 }
  tab.has_text(css("dialog"), "still has {count} weak spot")
}

// The bottom left corner of the mold covers the red tablecloth here.
fn is_mold_on_table(tab: BrowserTab) -> Bool { scene_color(tab, 290.0, 800.0).g > 40 }

test "a knock that's interrupted starts again from the beginning" {
  tab = open_empty()
  tab.set_frame_rate(10)
  for _ in 0..2 {
    tab.press("escape")
    tab.click("Knock out a cake")
    wait(2s)
    expect is_mold_on_table(tab)
  }

  wait(2s)
  expect not is_mold_on_table(tab) and is_golden(top_color(tab, (0.0, 0.0)))
}

test "with reduced motion, the cake is there at once" {
  tab = open_empty()
  tab.set_reduced_motion(true)
  tab.click("Knock out a cake")
  settle()
  expect is_golden(top_color(tab, (0.0, 0.0)))
}

test "the saved picture has the greeting, and can't be saved before the cake is out" {
  set_time_limit(2m)
  tab = open_empty()
  tab.set_frame_rate(4)
  tab.double_click("Knock out a cake")
  expect tab.is_disabled("Save the picture")
  wait(4s)
  pictures = ["For Grandma", "", "For Grandma"].map(words => {
    tab.type("Greeting", words)
    save_file(tab, "Save the picture")
  })

  [first, plain, again] = pictures else panic("three pictures were saved")
  expect first.name == "mooncake.png" and first.body[1..].starts_with("PNG")
  expect first.body != plain.body and first.body == again.body
}

test "a reload keeps the greeting, even an empty one" {
  set_time_limit(2m)
  (tab, words) = (open_empty(), each("For Grandma, 中秋快乐", ""))
  tab.click("Knock out a cake")
  tab.type("Greeting", words)
  tab.reload()
  tab.click("Knock out a cake")
  expect tab.value("Greeting") == words
}

test "a greeting can still be written when storage is full" {
  tab = open_empty()
  tab.set_storage_full(true)
  tab.click("Knock out a cake")
  tab.type("Greeting", "For Grandma")
  tab.press("escape")
  tab.click("Knock out a cake")
  expect tab.value("Greeting") == "For Grandma"
}

const too_long = "A greeting holds 48 characters, so the rest is left out of the picture."

fn open_served() -> BrowserTab {
  tab = open_empty()
  tab.set_reduced_motion(true)
  tab.click("Knock out a cake")
  settle()
  tab
}

fn paste_greeting(tab: BrowserTab, words: Str) {
  tab.type("Greeting", "")
  tab.paste("Greeting", words)
}

fn saved_picture(tab: BrowserTab) -> List<u8> { save_file(tab, "Save the picture").body }

test "the page says when a greeting has more than 48 characters, and all 48 are in the picture" {
  set_time_limit(3m)
  tab = open_served()
  paste_greeting(tab, "Happy Mid-Autumn Festival to Grandma and Grandpa Chen")
  expect tab.is_visible(too_long)
  cut_short = saved_picture(tab)
  paste_greeting(tab, "Happy Mid-Autumn Festival to Grandma and Grandpa")
  expect not tab.is_visible(too_long)
  whole = saved_picture(tab)
  paste_greeting(tab, "Happy Mid-Autumn Festival to Grandma and Grandp")
  has_all_48 = whole == cut_short and whole != saved_picture(tab)
  expect has_all_48
}

test "only a greeting's first 48 characters reach another tab, or outlast a reload" {
  set_time_limit(2m)
  (first, second) = (open_served(), open_tab("/"))
  second.click("Knock out a cake")
  kept = "Happy Mid-Autumn Festival to Grandma and Grandpa"
  paste_greeting(first, "{kept} Chen")
  settle()
  expect first.value("Greeting") == "{kept} Chen" and first.is_visible(too_long)
  expect second.value("Greeting") == kept and not second.is_visible(too_long)
  first.reload()
  first.click("Knock out a cake")
  expect first.value("Greeting") == kept and not first.is_visible(too_long)
}

// Each is one character to a reader, though the last three take more than one UTF-16 unit.
const characters = ["a", "W", "é", "7", "e\u{301}", "\u{1d538}", "\u{1f600}"]

test "a greeting's last character is in the picture, or else the page says why not" {
  set_time_limit(3m)
  length = each(2, 30, 48, 49, 500)
  var rng = random.new(length)
  start = List.filled_by(length - 1, _ => characters[rng.below(characters.size)]).join("")
  tab = open_served()
  pictures = ["o", "x"].map(last => {
    paste_greeting(tab, start)
    tab.press(last)
    saved_picture(tab)
  })

  is_written = pictures[0] != pictures[1]
  expect tab.is_visible(too_long) == not is_written
  expect is_written == (length <= 48)
}

// Unicode's isolates make the text between them run one way, whatever the page would choose.
fn is_written_leftward(tab: BrowserTab, words: Str) -> Bool {
  pictures = [words, "\u{2066}{words}\u{2069}", "\u{2067}{words}\u{2069}"].map(it => {
    paste_greeting(tab, it)
    saved_picture(tab)
  })

  if (pictures[0] == pictures[1]) == (pictures[0] == pictures[2]) { panic("it runs just one way") }
  pictures[0] == pictures[2]
}

test "a Hebrew greeting's closing mark is at the far left, and an English one's at the far right" {
  set_time_limit(3m)
  tab = open_served()
  expect is_written_leftward(tab, "חג שמח!")
  expect not is_written_leftward(tab, "Happy Moon!")
}

test "a greeting runs in the direction of its first letter, or else from left to right" {
  set_time_limit(3m)
  (words, is_leftward) =
    each(("2027 عيد Mei", true), ("Mei חג שמח", false), ("(חג) Mei", true), ("٢٠٢٧ 15", false))
  expect is_written_leftward(open_served(), "{words}!") == is_leftward
}
