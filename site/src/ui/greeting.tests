import random
import test_tabs { BrowserTab, open_tab }
import ../baker { open_empty, save_file, settle }

with test_tabs

test "a reload keeps the greeting, even an empty one" {
  set_time_limit(2m)
  (tab, words) = (open_empty(), each("For Grandma, 中秋快乐", ""))
  tab.click("Knock out a cake")
  tab.type("Greeting", words)
  tab.reload()
  tab.click("Knock out a cake")
  expect tab.value("Greeting") == words
}

test "a greeting can still be written when storage is full" {
  tab = open_empty()
  tab.set_storage_full(true)
  tab.click("Knock out a cake")
  tab.type("Greeting", "For Grandma")
  tab.press("escape")
  tab.click("Knock out a cake")
  expect tab.value("Greeting") == "For Grandma"
}

const too_long = "A greeting holds 48 characters, so the rest is left out of the picture."

fn open_served() -> BrowserTab {
  tab = open_empty()
  tab.set_reduced_motion(true)
  tab.click("Knock out a cake")
  settle()
  tab
}

fn paste_greeting(tab: BrowserTab, words: Str) {
  tab.type("Greeting", "")
  tab.paste("Greeting", words)
}

fn saved_picture(tab: BrowserTab) -> List<u8> { save_file(tab, "Save the picture").body }

test "the page says when a greeting has more than 48 characters, and all 48 are in the picture" {
  set_time_limit(3m)
  tab = open_served()
  paste_greeting(tab, "Happy Mid-Autumn Festival to Grandma and Grandpa Chen")
  expect tab.is_visible(too_long)
  cut_short = saved_picture(tab)
  paste_greeting(tab, "Happy Mid-Autumn Festival to Grandma and Grandpa")
  expect not tab.is_visible(too_long)
  whole = saved_picture(tab)
  paste_greeting(tab, "Happy Mid-Autumn Festival to Grandma and Grandp")
  has_all_48 = whole == cut_short and whole != saved_picture(tab)
  expect has_all_48
}

test "only a greeting's first 48 characters reach another tab, or outlast a reload" {
  set_time_limit(2m)
  (first, second) = (open_served(), open_tab("/"))
  second.click("Knock out a cake")
  kept = "Happy Mid-Autumn Festival to Grandma and Grandpa"
  paste_greeting(first, "{kept} Chen")
  settle()
  expect first.value("Greeting") == "{kept} Chen" and first.is_visible(too_long)
  expect second.value("Greeting") == kept and not second.is_visible(too_long)
  first.reload()
  first.click("Knock out a cake")
  expect first.value("Greeting") == kept and not first.is_visible(too_long)
}

// Each is one character to a reader, though the last three take more than one UTF-16 unit.
const characters = ["a", "W", "é", "7", "e\u{301}", "\u{1d538}", "\u{1f600}"]

test "a greeting's last character is in the picture, or else the page says why not" {
  set_time_limit(3m)
  length = each(2, 30, 48, 49, 500)
  var rng = random.new(length)
  start = List.filled_by(length - 1, _ => characters[rng.below(characters.size)]).join("")
  tab = open_served()
  pictures = ["o", "x"].map(last => {
    paste_greeting(tab, start)
    tab.press(last)
    saved_picture(tab)
  })

  is_written = pictures[0] != pictures[1]
  expect tab.is_visible(too_long) == not is_written
  expect is_written == (length <= 48)
}

// Unicode's isolates make the text between them run one way, whatever the page would choose.
fn is_written_leftward(tab: BrowserTab, words: Str) -> Bool {
  pictures = [words, "\u{2066}{words}\u{2069}", "\u{2067}{words}\u{2069}"].map(it => {
    paste_greeting(tab, it)
    saved_picture(tab)
  })

  if (pictures[0] == pictures[1]) == (pictures[0] == pictures[2]) { panic("it runs just one way") }
  pictures[0] == pictures[2]
}

test "a Hebrew greeting's closing mark is at the far left, and an English one's at the far right" {
  set_time_limit(3m)
  tab = open_served()
  expect is_written_leftward(tab, "חג שמח!")
  expect not is_written_leftward(tab, "Happy Moon!")
}

test "a greeting runs in the direction of its first letter, or else from left to right" {
  set_time_limit(3m)
  (words, is_leftward) =
    each(("2027 عيد Mei", true), ("Mei חג שמח", false), ("(חג) Mei", true), ("٢٠٢٧ 15", false))
  expect is_written_leftward(open_served(), "{words}!") == is_leftward
}
