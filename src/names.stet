// Travelers' names, as the old system writes them: SURNAME/GIVEN NAMES TITLE (TYPE).
import json { Json }
import unicode

// An infant travels on a lap, and the others have seats.
pub type Kind = adult | child | infant
pub Kind is Json

const titles: List<Text> = ["mr", "mrs", "ms", "miss", "mstr", "mx", "dr", "prof", "rev"]

// The surname, given names and title are kept in a form for comparing, and may be empty.
pub type Name { written: Text, surname: Text, given: Text, title: Text, pub readonly kind: Kind }

pub Name is Shown {
  fn text(self) -> Text { @written }
}

pub Name is FromText {
  misfit = "must be a name, such as OKAFOR/ADA MRS or OKAFOR/IFE (INF)"

  fn read(text: Str) -> Name? {
    (name, suffix) = unicode.name_key(text).cut('(')
    (surname, after_surname) = name.cut('/')
    var words = (after_surname else "").words().list()
    var title = ""
    if words.last() is some(last) and titles.has(last.trim_suffix(".")) {
      title = last.trim_suffix(".")
      words.truncate(words.size - 1)
    }

    kind = if suffix is some(code) {
      try kind_in_suffix(code)
    } else if title == "mstr" {
      Kind.child
    } else {
      Kind.adult
    }

    if comparable(surname).is_empty() { return none }
    Name {
      written: text,
      surname: comparable(surname),
      given: comparable(words.join("")),
      title,
      kind,
    }
  }
}

table kind_in_suffix(after_parenthesis: Str) -> Kind? {
  "adt)" => Kind.adult
  "chd)" => Kind.child
  "inf)" => Kind.infant
  else   => none
}

// Agents type O'NEIL, O NEIL and ONEIL for the same person.
fn comparable(part: Str) -> Text {
  part.replace(" ", "").replace("-", "").replace("'", "").replace(".", "")
}
