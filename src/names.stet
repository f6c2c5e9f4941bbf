// Travelers' names, as the old system writes them: SURNAME/GIVEN NAMES TITLE (TYPE).
import json { Json }
import unicode

// An infant travels on a lap, and the others have seats.
pub type Kind = adult | child | infant
pub Kind is Json

const known_titles: List<Text> = ["mr", "mrs", "ms", "miss", "mstr", "mx", "dr", "prof", "rev"]

// The surname, given names and titles are kept in a form for comparing, and may be empty.
pub type Name {
  written: Text,
  surname: Text,
  given: Text,
  titles: List<Text>,
  suffix: Kind?,
  pub readonly kind: Kind,
}

pub Name is Shown {
  fn text(self) -> Text { @written }
}

pub Name is FromText {
  misfit = "must be a name, such as OKAFOR/ADA MRS or OKAFOR/IFE (INF)"

  fn read(text: Str) -> Name? {
    (titled, after_parenthesis) = unicode.name_key(text).cut('(')
    var suffix: Kind? = none
    if after_parenthesis is some(code) { suffix = try kind_in_suffix(code) }

    (name, titles) = split_titles(titled)
    (surname, given) = name.cut('/')
    if comparable(surname).is_empty() { return none }
    Name {
      written: text,
      surname: comparable(surname),
      given: comparable(given else ""),
      titles,
      suffix,
      kind: suffix else if titles.has("mstr") { Kind.child } else { Kind.adult },
    }
  }
}

// Titles come last, even with no given names. The first word is never one, since it's the surname.
fn split_titles(titled: Str) -> (Text, List<Text>) {
  spaced = titled.replace("/", "/ ")
  var words = unicode.words(spaced), titles = List<Text>()
  while words.size > 1 and known_titles.has(words[words.size - 1].trim_suffix(".")) {
    titles.push(words.remove(words.size - 1).trim_suffix("."))
  }

  (words.join(" "), titles)
}

// Returns whether a mark of a child or an infant has been read as a part of the name, as in
// LEE/CY INF or LEE/SAMMSTR. They'd pass for an adult, who needs no lap and may hold an infant.
pub fn Name.hides_kind(self) -> Bool {
  if @suffix is not none { return false }
  (name, _) = split_titles(unicode.name_key(@written))
  unicode
    .split_where(name, c => not unicode.is_letter(c))
    .any(word => word is "inf" | "inft" | "infant" | "chd" | "chld" or word.ends_with("mstr"))
}

// A reference may leave out titles and the given names, or give just an initial. A longer
// beginning doesn't count, since JO may be someone other than JOHN.
pub fn Name.fits(self, reference: Name) -> Bool {
  is_initial = unicode.grapheme_count(reference.given) == 1 and @given.starts_with(reference.given)
  has_no_title_to_compare = @titles.is_empty() and not reference.given.is_empty()
  @surname == reference.surname
    and (reference.given.is_empty() or reference.given == @given or is_initial)
    and (reference.titles.all(title => @titles.has(title)) or has_no_title_to_compare)
    and @fits_kind(reference)
}

fn Name.fits_kind(self, reference: Name) -> Bool {
  if reference.suffix is some(kind) { return @kind == kind }
  reference.titles.all(title => @titles.has(title) or suits(title, @kind))
}

// MSTR says only that he's a boy, and so he may be an infant. Children get booked as MR and MS too.
table suits(title: Str, kind: Kind) -> Bool {
  "mstr"                           | :adult            => false
  "mrs" or "dr" or "prof" or "rev" | :child or :infant => false
  _                                | _                 => true
}

table kind_in_suffix(after_parenthesis: Str) -> Kind? {
  "adt)" => Kind.adult
  "chd)" => Kind.child
  "inf)" => Kind.infant
  else   => none
}

// Agents type O'NEIL, O NEIL and ONEIL for the same person.
fn comparable(part: Str) -> Text { unicode.split_where(part, is_ignored).join("") }

fn is_ignored(c: Char) -> Bool {
  c is '.' | '\'' | '’' | '‘' | 'ʼ' | 'ʻ' | '`' | '´'
    or c.is_space()
    or unicode.category(c) is :dash_punctuation
    or unicode.is_default_ignorable(c)
}
