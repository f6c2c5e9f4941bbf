// Travelers' names, as the old system writes them: SURNAME/GIVEN NAMES TITLE (TYPE).
import json { Json }
import unicode

// An infant travels on a lap, and the others have seats.
pub type Kind = adult | child | infant
pub Kind is Json

const titles: List<Text> = ["mr", "mrs", "ms", "miss", "mstr", "mx", "dr", "prof", "rev"]

// The surname, given names and title are kept in a form for comparing, and may be empty.
pub type Name { written: Text, surname: Text, given: Text, title: Text, pub readonly kind: Kind }

pub Name is Shown {
  fn text(self) -> Text { @written }
}

pub Name is FromText {
  misfit = "must be a name, such as OKAFOR/ADA MRS or OKAFOR/IFE (INF)"

  fn read(text: Str) -> Name? {
    (name, suffix) = unicode.name_key(text).cut('(')
    (surname, after_surname) = name.cut('/')
    var words = unicode.words(after_surname else "")
    var title = ""
    if words.last() is some(last) and titles.has(last.trim_suffix(".")) {
      title = last.trim_suffix(".")
      words.truncate(words.size - 1)
    }

    kind = if suffix is some(code) {
      try kind_in_suffix(code)
    } else if title == "mstr" {
      Kind.child
    } else {
      Kind.adult
    }

    if comparable(surname).is_empty() { return none }
    Name {
      written: text,
      surname: comparable(surname),
      given: comparable(words.join("")),
      title,
      kind,
    }
  }
}

// A reference may leave out the title and the given names, or give just an initial. A longer
// beginning doesn't count, since JO may be someone other than JOHN.
pub fn Name.fits(self, reference: Name) -> Bool {
  is_initial = reference.given.char_count() == 1 and @given.starts_with(reference.given)
  has_no_title_to_compare = @title.is_empty() and not reference.given.is_empty()
  @surname == reference.surname
    and (reference.given.is_empty() or reference.given == @given or is_initial)
    and (reference.title.is_empty() or reference.title == @title or has_no_title_to_compare)
    and (reference.kind is :adult or reference.kind == @kind)
}

table kind_in_suffix(after_parenthesis: Str) -> Kind? {
  "adt)" => Kind.adult
  "chd)" => Kind.child
  "inf)" => Kind.infant
  else   => none
}

// Agents type O'NEIL, O NEIL and ONEIL for the same person.
fn comparable(part: Str) -> Text { unicode.split_where(part, is_ignored).join("") }

fn is_ignored(c: Char) -> Bool {
  c is '.' | '\'' | '’' | '‘' | 'ʼ' | 'ʻ' | '`' | '´'
    or c.is_space()
    or unicode.category(c) is :dash_punctuation
    or unicode.is_default_ignorable(c)
}
