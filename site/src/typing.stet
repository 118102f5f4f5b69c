// Reads what a player types or pastes as the game's own letters.

// The letter from a to z that a character stands for, whatever its case or accent.
pub fn plain_letter(char: Char) -> Char? {
  claim if result is some(letter) { letter is 'a'..='z' }

  match char {
    'a'..='z' => char
    'A'..='Z' => char.lower_ascii()
    'à'..='å' | 'À'..='Å' => 'a'
    'ç' | 'Ç' => 'c'
    'è'..='ë' | 'È'..='Ë' => 'e'
    'ì'..='ï' | 'Ì'..='Ï' => 'i'
    'ñ' | 'Ñ' => 'n'
    'ò'..='ö' | 'Ò'..='Ö' => 'o'
    'ù'..='ü' | 'Ù'..='Ü' => 'u'
    'ý' | 'ÿ' | 'Ý' | 'Ÿ' => 'y'
    else => none
  }
}
