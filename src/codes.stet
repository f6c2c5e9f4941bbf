// What a remark's code asks for.
import json { Json }

pub type Category = meal | bag | assistance | infant | note | unknown
pub Category is Json

const assistance_codes: List<Text> = [
  "WCHR", "WCHS", "WCHC", "WCOB", "WCBD", "WCBW", "WCLB", "WCMP",  // wheelchairs
  "BLND", "DEAF", "DPNA", "MAAS", "UMNR",                          // escorts
  "MEDA", "STCR", "OXYG", "AOXY", "POXY", "PPOC",                  // medical needs
  "SVAN", "ESAN",                                                  // animals
]

const bag_codes: List<Text> = ["XBAG", "BULK", "CBBG", "FRAG", "BIKE", "GOLF", "SKIS", "SPEQ"]

const note_codes: List<Text> = [
  "OSI", "RMK", "OTHS", "CTCE", "CTCM", "DOCA", "DOCO", "DOCS", "FQTV", "TKNE", "SEAT", "RQST",
  "CHLD",
]

pub fn category_of(code: Str) -> Category {
  if assistance_codes.has(code) { return :assistance }
  if bag_codes.has(code) { return :bag }
  if code.size == 4 and code.ends_with("ML") { return :meal }
  if code == "INFT" { return :infant }
  if code.is_empty() or note_codes.has(code) { :note } else { :unknown }
}

// The beginnings of words, so that ASSIST also finds ASSISTANCE.
const assistance_words: List<Text> = [
  "WHEELCH", "ASSIST", "BLIND", "DEAF", "DISAB", "MOBILITY", "MEDICAL", "OXYGEN", "STRETCHER",
  "UNACCOMP",
]

const not_letters = ascii_set_where(c => c is not 'A'..='Z')

pub fn mentions_assistance(text: Str) -> Bool {
  upper = text.upper_ascii()
  upper.split_in(not_letters).any(word => {
    word is "WHEEL" | "WCH"
      or assistance_codes.has(word)
      or assistance_words.any(start => word.starts_with(start))
  })
}
