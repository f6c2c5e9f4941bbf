fn listing(codes: Str) -> SkipList { SkipList.read(codes) else panic("bad codes in a test") }

test "a list is read in either case, and may repeat a code" {
  expect "{listing("adtk,Foid,ADTK,1,v6ml")}" == "ADTK,FOID,1,V6ML"
}

test "a list has nothing but letters, digits and the commas between codes" {
  text = each(
    "",
    ",",
    "OSI,",
    ",OSI",
    "DOCS,,OSI",
    "DOCS OSI",
    "DOCS, OSI",
    "DOCS;OSI",
    "OSI\n",
    "DOC*",
    "A_B",
    "A-B",
    "DÖCS",
    "osı",
    "１",
  )
  expect SkipList.read(text) is none
}
