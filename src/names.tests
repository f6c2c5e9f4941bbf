import unicode

fn fits(written: Str, reference: Str) -> Bool {
  name = Name.read(written) else panic("bad name in a test")
  name.fits(Name.read(reference) else panic("bad reference in a test"))
}

test "case and punctuation don't count, but accents do" {
  expect fits("ST. JOHN-O'NEIL/MARY ANN", each("stjohnoneil/mary-ann", "ST JOHN O NEIL/M."))
  expect fits("MÜLLER/ÉVA", each("müller/éva", "MÜLLER/É"))
  expect not fits("MÜLLER/ÉVA", each("MULLER/ÉVA", "MÜLLER/EVA", "MÜLLER/E"))
}

// Returns every character in one of Unicode's categories.
fn characters_in(category: Str) -> List<Char> {
  ends = unicode.category_ranges(category) else panic("bad category in a test")
  var characters = List<Char>()
  for range in ends.chunks(2) {
    for code in range[0]..=range[1] {
      characters.push(Char.of(u32(code)) else panic("not a character"))
    }
  }

  characters
}

test "no kind of space, hyphen or apostrophe counts, in a name or in a reference" {
  for mark in characters_in("Zs") + characters_in("Pd") + "'’‘ʼʻ`´\u{ad}".char_list() {
    marked = "O{mark}NEIL/MARY{mark}ANN"
    expect (marked, fits(marked, "O'NEIL/MARY ANN"), fits("ONEIL/MARY-ANN", marked))
      == (marked, true, true)
    expect not fits(marked, "O'NEIL/MARY")
  }
}

test "any kind of space sets a title apart" {
  for space in characters_in("Zs") {
    expect fits("LEE/JO{space}MS", "LEE/JO")
    expect Name.read("LEE/JO{space}MSTR")?.kind == :child
  }
}

test "a given name has to be whole or an initial" {
  expect fits("LEE/MARY ANN", each("LEE", "LEE/", "LEE/M", "LEE/MARYANN"))
  expect not fits("LEE/MARY ANN", each("LEE/MA", "LEE/MARY", "LEE/ANN", "LEE/A", "LE/MARY ANN"))
  expect not fits("LEE/M", "LEE/MARY")
}

test "an initial is one letter, however many accents it has" {
  expect fits("KAYA/İPEK", "KAYA/İ") and not fits("KAYA/İPEK", "KAYA/İP")
  expect fits("OJO/Ọ̀LA", "OJO/Ọ̀") and not fits("OJO/OLA", "OJO/Ọ̀")
}

test "a title may be left out of either name, but two titles have to agree" {
  title = each("MR", "MRS", "MS", "MISS", "MSTR", "MX", "DR", "PROF", "REV")
  expect fits("LEE/JO {title}", each("LEE/JO", "LEE/{title}", "LEE/J {title}."))
  expect not fits("LEE/JO {title}", if title == "DR" { "LEE/JO MS" } else { "LEE/JO DR" })
  expect fits("LEE/JO", "LEE/JO MS")

  // A title alone says too little about someone who has none.
  expect not fits("LEE/JO", "LEE/MS")
}

test "any of someone's titles may be left out, even if they have just one name" {
  name = each("LEE/JO", "SUKARNO")
  titles = each("MS", "PROF DR", "Prof. Dr. Ms.")
  for reference in ["", titles] + titles.words().list() {
    expect fits("{name} {titles}", "{name} {reference}")
  }

  expect not fits("{name} {titles}", "{name} DR MR")
  expect fits("REV", "REV") and not fits("MR", "REV")
}

test "a reference to a child or an infant fits only one of those" {
  expect fits("LEE/JO (INF)", each("LEE (INF)", "LEE/JO"))
  expect not fits(each("LEE/JO", "LEE/JO (CHD)"), "LEE/JO (INF)")
  expect not fits("LEE/JO", "LEE/JO MSTR")
  expect Name.read("LEE/JO MSTR (ADT)")?.kind == :adult
}

test "everyone answers to any shortening of their name, and a suffix fits just its own kind" {
  title = each("", "MR", "MISS", "MSTR")
  suffix = each("", "(ADT)", "(CHD)", "(INF)")
  written = "LEE/JO {title} {suffix}"
  shortened = "LEE/{each("JO", "J", "")} {each(title, "")}"
  expect fits(written, shortened) and fits(written, "{shortened} {suffix}")
  for (other, kind) in [("(ADT)", Kind.adult), ("(CHD)", :child), ("(INF)", :infant)] {
    expect fits(written, "{shortened} {other}") == (Name.read(written)?.kind == kind)
  }
}

test "a title fits someone who has none only if they could have it at their age" {
  (titles, suffixes) = each(
    ("MRS DR PROF REV", "(ADT)"),
    ("MR MS MISS MX", "(ADT) (CHD) (INF)"),
    ("MSTR", "(CHD) (INF)"),
  )
  suffix = each("(ADT)", "(CHD)", "(INF)")
  for title in titles.words() {
    expect (title, fits("LEE/JO {suffix}", "LEE/J {title}")) == (title, suffixes.contains(suffix))
    expect fits("LEE/JO {title} {suffix}", "LEE/J {title}")
  }
}
