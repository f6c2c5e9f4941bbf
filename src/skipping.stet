// Sets aside the remarks whose codes the user doesn't migrate.

pub type SkipList { codes: Set<Text> = Set() }  // in capitals

pub fn SkipList.new() -> SkipList { SkipList {} }

pub fn SkipList.has(self, code: Str) -> Bool { @codes.has(code) }

pub SkipList is Shown {
  fn text(self) -> Text { @codes.keys().join(",") }
}

pub SkipList is FromText {
  misfit = "must be codes of letters and digits with commas between, such as DOCS,TKNE"

  fn read(text: Str) -> SkipList? {
    codes = text.split(',').map(code => code.upper_ascii())
    if codes.all(code => is_code(code)) { SkipList { codes: Set.of(codes) } } else { none }
  }
}

fn is_code(text: Str) -> Bool {
  not text.is_empty() and text.bytes.all(c => c is 'A'..='Z' | '0'..='9')
}
