// Which way typed words run.
import unicode

// Text runs in the direction of its first letter, or from left to right if it has none.
pub fn runs_leftward(text: Str) -> Bool {
  for char in text.chars {
    if unicode.is_letter(char) { return is_in_leftward_block(char) }
  }

  false
}

// Unicode keeps these ranges for the scripts that run from right to left.
fn is_in_leftward_block(char: Char) -> Bool {
  char is '\u{590}'..='\u{8ff}' | '\u{fb1d}'..='\u{fdff}' | '\u{fe70}'..='\u{feff}'
    | '\u{10800}'..='\u{10fff}' | '\u{1e800}'..='\u{1efff}'
}

// These are Syriac, Thaana, N'Ko, a Hebrew and an Arabic presentation form, Phoenician and Adlam.
expect ["\u{710}", "\u{780}", "\u{7ca}", "\u{fb2a}", "\u{fefb}", "\u{10900}", "\u{1e900}"].all(
  it => runs_leftward(it)
)

// An Arabic question mark isn't a letter.
expect ["", "15\u{61f}", "中秋", "\u{915}", "\u{fb01}"].all(it => not runs_leftward(it))
