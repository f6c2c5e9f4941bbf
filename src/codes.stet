// What a remark's code asks for.
import json { Json }
import unicode

pub type Category = meal | bag | assistance | infant | note | unknown
pub Category is Json

pub const assistance_codes: List<Text> = [
  "WCHR", "WCHS", "WCHC", "WCOB", "WCBD", "WCBW", "WCLB", "WCMP",  // wheelchairs
  "BLND", "DEAF", "DPNA", "MAAS", "UMNR",                          // escorts
  "MEDA", "STCR", "OXYG", "AOXY", "POXY", "PPOC",                  // medical needs
  "SVAN", "ESAN",                                                  // animals
]

const bag_codes: List<Text> = ["XBAG", "BULK", "CBBG", "FRAG", "BIKE", "GOLF", "SKIS", "SPEQ"]

const note_codes: List<Text> = [
  "OSI", "RMK", "OTHS", "CTCE", "CTCM", "DOCA", "DOCO", "DOCS", "FQTV", "TKNE", "SEAT", "RQST",
  "CHLD",
]

pub fn category_of(code: Str) -> Category {
  if assistance_codes.has(code) { return :assistance }
  if bag_codes.has(code) { return :bag }
  if code.size == 4 and code.ends_with("ML") { return :meal }
  if code == "INFT" { return :infant }
  if code.is_empty() or note_codes.has(code) { :note } else { :unknown }
}

// The beginnings of words, so that ASSIST also finds ASSISTANCE.
const assistance_words: List<Text> = [
  "WHEELCH", "ASSIST", "BLIND", "DEAF", "DISAB", "MOBILITY", "MEDICAL", "OXYGEN", "STRETCHER",
  "UNACCOMP",
]

pub fn mentions_assistance(text: Str) -> Bool {
  has_word(text, word => {
    word is "WHEEL" | "WCH" | "WCHAIR" | "CHAIR" | "WALK" | "DOG"
      or assistance_codes.has(word)
      or assistance_words.any(start => word.starts_with(start))
  })
}

pub fn mentions_infant(text: Str) -> Bool {
  has_word(text, word => word is "INF" | "INFT" | "INFANT")
}

fn has_word(text: Str, is_wanted: fn(Str) -> Bool) -> Bool {
  upper = in_capitals(text)
  words_of(upper).any(is_wanted)
}

// Accents are joined to their letters first, so that they don't end a word.
pub fn in_capitals(text: Str) -> Text { unicode.nfc(text).upper_ascii() }

// A word is a run of letters, so WALKÜRE isn't WALK.
pub fn words_of(text: Str) -> List<Str> {
  var words = unicode.split_where(text, c => not unicode.is_letter(c))
  words.retain(word => not word.is_empty())
  words
}
