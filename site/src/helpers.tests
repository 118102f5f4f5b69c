import codec
import sha256 { sha256 }
import test_tabs { BrowserTab, css, open_tab }

pub fn fingerprint(lines: [Text]) -> Text { codec.hex(sha256(lines.join("\n"))[..8]) }

const key = "paper-dragon"

pub fn saved_text(tab: BrowserTab) -> Text? { tab.stored(:local, key) }

pub fn text_set_aside(tab: BrowserTab) -> Text? { tab.stored(:local, "{key}.unread") }

// The page takes this for another tab's save.
pub fn store(tab: BrowserTab, text: Str?, is_heard: Bool = true) {
  tab.store(:local, key, text, is_heard: is_heard)
}

pub fn open_with(saved: Str) -> BrowserTab {
  tab = open_tab("/")
  store(tab, saved)
  tab.reload()
  tab
}

pub fn start_over(tab: BrowserTab) {
  tab.click("Start over")
  tab.click("Unfold it")
}

pub fn play(tab: BrowserTab, words: Str) {
  for word in words.words() {
    tab.type("Your word", word)
    tab.press("enter")
  }
}

pub fn choose_word(tab: BrowserTab, index: Int) {
  tab.click(css(".played li:nth-child({index + 1}) button"))
}

pub fn swap(tab: BrowserTab, index: Int, word: Str) {
  choose_word(tab, index)
  tab.type(css("#swap"), word)
  tab.press("enter")
}

pub fn played_words(tab: BrowserTab) -> Text { tab.texts(css(".played li")).join(" ") }

// The text of every element that the selector matches, run together in small letters.
pub fn letters(tab: BrowserTab, selector: Str) -> Text {
  tab.texts(css(selector)).join("").lower_ascii()
}

pub fn played_letters(tab: BrowserTab) -> Text { letters(tab, "#board .letter:not(.draft)") }

pub fn advice(tab: BrowserTab) -> Text { tab.texts(css("#advice")).join("") }

// The figures, as in ["2 of 7", "1 par 5", "0"] for the pearls, the words and the scales.
pub fn score(tab: BrowserTab) -> List<Text> { tab.texts(css(".score dd")) }

pub fn title(tab: BrowserTab) -> Text { tab.texts(css(".sheet-title h2")).join("") }

pub fn says_helped(tab: BrowserTab) -> Bool {
  tab.is_visible("This result was helped by Hint or Solution.")
}

pub fn says_unsaved(tab: BrowserTab) -> Bool {
  tab.has_text(css("body"), "Your changes couldn't be saved on this device.")
}

pub const damage_notice = "Some saved games couldn't be read."

pub fn says_damaged(tab: BrowserTab) -> Bool { tab.is_visible(damage_notice) }

// A disabled arrow is hidden, so the tab's own `is_enabled` can't be asked about it.
pub fn is_enabled(tab: BrowserTab, arrow: Str) -> Bool {
  tab.count(css("[aria-label='{arrow}']:enabled")) == 1
}
