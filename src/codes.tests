// The lists are written out again here, so that a code can't drop out of codes.stet unnoticed.

test "each assistance code is known, and is noticed in other text" {
  codes =
    "WCHR WCHS WCHC WCOB WCBD WCBW WCLB WCMP BLND DEAF DPNA MAAS UMNR MEDA STCR OXYG AOXY POXY"
      + " PPOC SVAN ESAN"
  for code in codes.words() {
    expect category_of(code) == :assistance
    expect mentions_assistance("also {code.lower_ascii()}/P2")
  }
}

test "the other codes" {
  for code in "XBAG BULK CBBG FRAG BIKE GOLF SKIS SPEQ".words() { expect category_of(code) == :bag }
  for code in "OSI RMK OTHS CTCE CTCM DOCA DOCO DOCS FQTV TKNE SEAT RQST CHLD".words() {
    expect category_of(code) == :note
  }

  expect category_of(each("VGML", "BBML", "SPML")) == :meal
  expect category_of("INFT") == :infant
  expect category_of(each("ML", "VML", "VEGML", "WCH", "WCHRS")) == :unknown
}

test "plain words for assistance are noticed, but not inside other words" {
  words =
    "wheel wch wheelchairs assistance blind deafness disabled mobility medical oxygen stretcher"
      + " unaccompanied"
  for word in words.words() { expect mentions_assistance("pax: {word}, thanks") }
  expect not mentions_assistance(each("", "23KG", "WHEELED BAG", "UNASSISTED", "MEDAL"))
}

test "no kind of space, quote or dash hides a mention" {
  mark = each("\u{a0}", "“", "’", "—", "…", "\u{267f}\u{fe0f}")
  expect mentions_assistance("NEEDS{mark}{each("WHEELCHAIR", "WCH", "WCHR")}{mark}TOO")
}
