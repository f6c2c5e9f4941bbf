// The owner's worked cases, run through the real main. The versions are the owner's too.
import json
import server/scenarios { CommandResult, read_file, run_command, write_file }
import ./descriptions { attached_in, journeys_in }
import ./main
import ./orders { Order }
import ./samples {
  accept, ann, bo, cy, decision, evening, from_dublin, home, in_march, marked, nonstop, to_dublin,
}

const eve = "LEE/EVE (INF)"

fn export_line(locator: Str, names: [Str], entries: [Str], remarks: [Str]) -> Text {
  "\{\"locator\":\"{locator}\",\"names\":[{quoted(names)}],"
    + "\"flights\":[{entries.map(entry_json).join(",")}],\"remarks\":[{quoted(remarks)}]}"
}

// This doesn't use the program's own JSON, so that a mistake there can't cancel itself out.
fn entry_json(entry: Str) -> Text {
  words = entry.words().list()
  names = if words.size > 6 { ",\"names\":[{words[6..].join(",")}]" } else { "" }
  "\{\"flight\":\"{words[0]}\",\"from\":\"{words[1]}\",\"to\":\"{words[2]}\","
    + "\"departs\":\"{in_march(words[3])}\",\"arrives\":\"{in_march(words[4])}\","
    + "\"status\":\"{words[5]}\"{names}}"
}

fn quoted(texts: [Str]) -> Text { texts.map(text => json.quote(text)).join(",") }

fn run_on(export: [Str], decisions: [Str], check: fn(CommandResult)) {
  run_with("--decisions decided", export, decisions, check)
}

fn run_with(options: Str, export: [Str], decisions: [Str], check: fn(CommandResult)) {
  scenarios.run(main.main, autostart: false, () => {
    write_inputs(export, decisions)
    check(run_remodel(options))
  })
}

fn write_inputs(export: [Str], decisions: [Str]) {
  write_file("export", export.join("\n") + "\n")
  write_file("decided", decisions.join("\n") + "\n")
  write_file("limits", `{"default":{"min_minutes":45,"max_minutes":360}}`)
}

fn run_remodel(options: Str, as_of: Str = "2027-01-07T00:00:00Z") -> CommandResult {
  run_command("export --limits limits {options} --out out --as-of {as_of}")
}

fn saved_lines(name: Str) -> List<Text> {
  (read_file("out/{name}.jsonl") else panic("{name} is missing")).lines().map(line => "{line}")
}

// Describes each record by those of these fields that it has.
fn fields(name: Str, wanted: [Str]) -> List<Text> {
  saved_lines(name).map(line => {
    record = json.parse(line)
    wanted.filter_map(field => record.root().get(field)?.json().replace("\"", "")).join(" ")
  })
}

fn outcomes() -> List<Text> { fields("outcomes", ["line", "outcome", "was"]) }

fn queue() -> List<Text> {
  fields("review", ["locator", "problem", "holds_order", "text", "decision"])
}

fn orders_in(name: Str) -> List<Order> {
  saved_lines(name).map(line => json.decode_strict<Order>(line))
}

// Describes each order by its locator and what's attached.
fn attached(name: Str) -> List<Text> {
  orders_in(name).map(order => ([order.locator].list() + attached_in(order)).join(", "))
}

test "remarks are reread" with scenarios {
  export = [
    export_line("READ1A", ["MOREAU/JEAN MR", "MOREAU/JULIE MRS"], [nonstop], ["WCHC -MOREAU/J"]),
    export_line(
      "READ1B",
      [ann],
      [nonstop, home],
      ["VGML", "SSR WCHR ZZ HK1 LHRJFK0001Y01MAR-1LEE/ANNMRS"],
    ),
    export_line("READ1C", [ann], [nonstop], ["OSI PAX CANNOT WALK"]),
    export_line("READ1D", [ann, bo], [nonstop], ["WCHR"]),
  ]
  decisions = [
    decision(`"reread":1,"as":"WCHC /P2"`, "READ1A", "6ba32445ea34d8f7"),
    decision(`"reread":2,"as":"WCHR /S1"`, "READ1B", "b6db432004e3432a"),
    decision(`"reread":1,"as":"WCHC /P1"`, "READ1C", "7791711fee4e2ba5"),
    decision(`"reread":1,"as":"WCHR /P5"`, "READ1D", "a92b25e0baed11bf"),
  ]
  run_on(export, decisions, ran => {
    expect ran == CommandResult {
      stdout: "3 upcoming, 0 historical, 1 held; 1 item to review; decisions applied: 4 of 4\n",
    }

    expect attached("upcoming") == [
      "READ1A, P2S1 WCHC [1]",
      "READ1B, P1S1 VGML [1], P1S1 WCHR [2], P1S2 VGML [1]",
      "READ1C, P1S1 WCHC [1]",
    ]
    expect queue() == ["READ1D no_such_traveler true WCHR /P5"]
    expect fields("review", ["version"]) == ["a92b25e0baed11bf"]
  })
}

test "remarks are dismissed" with scenarios {
  export = [
    export_line(
      "DISM2A",
      ["BLINDELL/AL MR"],
      [nonstop],
      ["CTCM -BLINDELL/AL .4412345", "ADTK .BY 01FEB"],
    ),
    export_line("DISM2B", [ann], [nonstop], ["VGML", "KSML"]),
    export_line("DISM2C", [ann, bo, eve], [nonstop], ["INFT /P1", "INFT /P2"]),
  ]
  decisions = [
    decision(`"dismiss":1`, "DISM2A", "0758a67e40803392"),
    decision(`"dismiss":2`, "DISM2A", "0758a67e40803392"),
    decision(`"dismiss":1`, "DISM2B", "acedbb7e7a993422"),
    decision(`"dismiss":1`, "DISM2C", "f686f8a2ce9d951c"),
  ]
  run_on(export, decisions, ran => {
    expect ran == CommandResult {
      stdout: "3 upcoming, 0 historical, 0 held; 0 items to review; decisions applied: 4 of 4\n",
    }

    expect attached("upcoming")
      == ["DISM2A", "DISM2B, P1S1 KSML [2]", "DISM2C, P3S1 INFT [2], P3S1 lap P2"]
    expect fields("outcomes", ["was"])
      == ["CTCM -BLINDELL/AL .4412345", "ADTK .BY 01FEB", "VGML", "INFT /P1"]
  })
}

test "remarks are added" with scenarios {
  export = [
    export_line("ADD3A", [ann, bo, eve], [nonstop, home], ["VGML /P1"]),
    export_line("ADD3B", [ann, bo, eve, "LEE/FAY (INF)"], [nonstop], []),
  ]
  decisions = [
    decision(`"add":"INFT /P2 /S1"`, "ADD3A", "a6854f165e0245a7"),
    decision(`"add":"INFT /P1,3"`, "ADD3B", "801ecfeabb92c9fb"),
    decision(`"add":"INFT /P1 /S2"`, "ADD3A", "a6854f165e0245a7"),
    decision(`"add":"INFT /P1,4"`, "ADD3B", "801ecfeabb92c9fb"),
  ]
  run_on(export, decisions, ran => {
    expect ran == CommandResult {
      stdout: "1 upcoming, 0 historical, 1 held; 1 item to review; decisions applied: 4 of 4\n",
    }

    expect attached("upcoming") == [
      "ADD3A, P1S1 VGML [1], P1S2 VGML [1], P3S1 INFT [2], P3S1 lap P2, P3S2 INFT [3], P3S2 lap P1",
    ]
    expect queue() == ["ADD3B lap_taken true"]
  })
}

test "items are accepted" with scenarios {
  too_soon = "ZZ6 DUB JFK 01T09:40Z 01T12:40-05:00 HK"
  alternative = "ZZ7 LHR DUB 01T08:10Z 01T09:10Z HL"
  export = [
    export_line("TAKE4A", [ann], [nonstop, marked(home, "HL")], ["WCHR /S2"]),
    export_line("TAKE4B", [ann], [to_dublin, too_soon, alternative], []),
    export_line("TAKE4C", [ann], [nonstop, marked(home, "HL")], ["WCHR /S2"]),
  ]
  decisions = [
    decision(accept("assistance_unconfirmed", 1, [1]), "TAKE4A", "cbc2ec0a34f64e6c"),
    decision(accept("connection_too_short", 1, [1, 2]), "TAKE4B", "7a4c5225aa3bab42"),
    decision(accept("unconfirmed_alternative", 1, [3]), "TAKE4B", "7a4c5225aa3bab42"),
    decision(accept("assistance_unconfirmed", 1, [2]), "TAKE4C", "90d1bb92bc8fbe13"),
  ]
  run_on(export, decisions, ran => {
    expect ran == CommandResult {
      stdout: "2 upcoming, 0 historical, 1 held; 1 item to review; decisions applied: 3 of 4\n",
    }

    expect outcomes() == ["1 applied", "2 applied", "3 applied", "4 no_match"]
    expect attached("upcoming") == ["TAKE4A, P1S2 WCHR [1]", "TAKE4B"]
    expect journeys_in(orders_in("upcoming")[1]) == ["[1] [2 too_short 40] [3]"]
    expect queue() == ["TAKE4C assistance_unconfirmed true"]
  })
}

test "assistance codes and laps can't be waived" with scenarios {
  canceled = marked(nonstop, "XX 1")
  export = [
    export_line("KEEP5A", [ann, bo], [nonstop], ["SSR WCHR"]),
    export_line("KEEP5B", [ann, bo], [nonstop], ["WCHR", "BLND"]),
    export_line("KEEP5C", [ann, eve], [nonstop, canceled], []),
  ]
  decisions = [
    decision(`"dismiss":1`, "KEEP5A", "d727da59a904831c"),
    decision(`"reread":1,"as":"VGML /P1"`, "KEEP5B", "862f00de9d485b1d"),
    decision(`"reread":2,"as":"DEAF /P1"`, "KEEP5B", "862f00de9d485b1d"),
    decision(accept("lap_in_doubt", 2, [1]), "KEEP5C", "f72fcf9db8fa9012"),
    decision(accept("canceled_and_active", 1, [1]), "KEEP5C", "f72fcf9db8fa9012"),
  ]
  run_on(export, decisions, ran => {
    expect ran == CommandResult {
      stdout: "0 upcoming, 0 historical, 3 held; 4 items to review; decisions applied: 1 of 5\n",
    }

    expect outcomes() == ["1 refused", "2 refused", "3 refused", "4 refused", "5 applied"]
    expect queue().last() == "KEEP5C lap_in_doubt true"
  })
}

test "decisions that no longer fit the export" with scenarios {
  export = [
    export_line("OLD6A", [bo, ann], [nonstop], []),
    export_line("OLD6B", [ann], [nonstop, home], ["OSI VIP"]),
    export_line("OLD6C", [ann], [nonstop], ["VGML"]),
  ]
  decisions = [
    decision(`"add":"WCHR /P1"`, "OLD6A", "71cf22466d959247"),
    decision(`"dismiss":1`, "OLD6B", "85eded75e301faac"),
    decision(`"dismiss":1`, "GONE6", "18a9327f66f95e5c"),
    decision(`"dismiss":2`, "OLD6C", "60f78b9825880210"),
  ]
  run_on(export, decisions, ran => {
    expect ran == CommandResult {
      stdout: "2 upcoming, 0 historical, 1 held; 3 items to review; decisions applied: 0 of 4\n",
    }

    expect outcomes() == ["1 stale", "2 stale", "3 no_booking", "4 no_match"]
    expect attached("held") == ["OLD6A"]
    expect queue() == [
      "OLD6A stale_decision true 1",
      "OLD6B not_a_service false OSI VIP",
      "OLD6B stale_decision false 2",
    ]
  })
}

test "malformed decisions" with scenarios {
  export = [
    export_line("BAD7A", [ann], [nonstop], ["OSI VIP", "RMK PAID", "RMK CALLED", "RMK EMAILED"]),
  ]
  version = "7f1a711eb14d2908"
  decisions = [
    decision(`"dismiss":1`, "BAD7A", version),
    decision(`"reread":1,"as":"VGML"`, "BAD7A", version),
    decision(`"dismiss":2,"add":"VGML"`, "BAD7A", version),
    decision(`"dismiss":3`, "BAD7A", version, reason: " "),
    decision(`"reread":4`, "BAD7A", version),
    decision(`"ad":"WCHR"`, "BAD7A", version),
  ]
  run_on(export, decisions, ran => {
    expect ran.exit_code == 1 and ran.stdout == "" and read_file("out/review.jsonl") is none
    expect ran.stderr.lines().map(line => "{line.words().get(1) else ""}")
      == ["decided:2:", "decided:3:", "decided:4:", "decided:5:", "decided:6:", "nothing"]
  })
}

test "white space is ignored, and an acceptance waits for a later line" with scenarios {
  line = export_line("LATE8A", [ann], [to_dublin, from_dublin, marked(home, "HL")], ["WCHR /S3"])
  waiver = decision(accept("assistance_unconfirmed", 1, [2]), "LATE8A", "ef8e3fadff6cce82")
  request = decision(`"add":"WCHR /S1"`, "LATE8A", "ef8e3fadff6cce82")
  run_on(["  {line} \r"], ["", waiver, "", request], ran => {
    expect ran == CommandResult {
      stdout: "1 upcoming, 0 historical, 0 held; 0 items to review; decisions applied: 2 of 2\n",
    }

    expect outcomes() == ["2 applied", "4 applied"]
    expect attached("upcoming") == ["LATE8A, P1S1 WCHR [2], P1S3 WCHR [1]"]
  })
}

fn skipped() -> List<Text> { fields("skipped", ["locator", "remark", "text"]) }

fn routine_export() -> List<Text> {
  remarks = ["DOCS .P/GBR/123", "TKNE .1251234567890C1", "VGML", "ADTK .BY 01FEB", "OSI VIP"]
  [
    export_line("SKIP1A", [ann], [nonstop], remarks),
    export_line("SKIP1B", [ann], [nonstop], ["ADTK .BY 01FEB"]).replace("2027", "2026"),
  ]
}

test "routine remarks are skipped" with scenarios {
  run_with("--skip DOCS,TKNE,OSI,ADTK", routine_export(), [], ran => {
    expect ran == CommandResult {
      stdout: "1 upcoming, 1 historical, 0 held; 0 items to review; remarks skipped: 5\n",
    }

    expect attached("upcoming") == ["SKIP1A, P1S1 VGML [3]"]
    expect skipped() == [
      "SKIP1A 1 DOCS .P/GBR/123",
      "SKIP1A 2 TKNE .1251234567890C1",
      "SKIP1A 4 ADTK .BY 01FEB",
      "SKIP1A 5 OSI VIP",
      "SKIP1B 1 ADTK .BY 01FEB",
    ]
  })
}

test "nothing is skipped without the option" with scenarios {
  run_with("", routine_export(), [], ran => {
    expect ran == CommandResult { stdout: "0 upcoming, 0 historical, 2 held; 5 items to review\n" }
    expect read_file("out/skipped.jsonl") is none
  })
}

test "a whole code is matched, in either case" with scenarios {
  remarks = ["ssr adtk .BY 01FEB", "ADTK/P1", "FOID /P9 ZZ HK1", "RMK ADTK SENT"]
  export = [
    export_line("CODE3A", [ann], [nonstop], remarks),
    export_line("CODE3B", [ann], [nonstop], ["ADTKX", "DOCS .P/GBR/123"]),
  ]
  run_with("--skip adtk,Foid,ADTK,DOC", export, [], ran => {
    expect ran == CommandResult {
      stdout: "1 upcoming, 0 historical, 1 held; 3 items to review; remarks skipped: 3\n",
    }

    expect skipped()
      == ["CODE3A 1 ssr adtk .BY 01FEB", "CODE3A 2 ADTK/P1", "CODE3A 3 FOID /P9 ZZ HK1"]
  })
}

test "skipped services neither repeat nor conflict" with scenarios {
  line = export_line("BAGS4A", [ann], [nonstop], ["XBAG .23KG", "XBAG .23KG", "KSML", "VGML"])
  run_with("--skip XBAG,KSML", [line], [], ran => {
    expect ran == CommandResult {
      stdout: "1 upcoming, 0 historical, 0 held; 0 items to review; remarks skipped: 3\n",
    }

    expect attached("upcoming") == ["BAGS4A, P1S1 VGML [4]"]
  })
}

test "decisions come before skipping" with scenarios {
  remarks = ["ADTK .BY 01FEB", "OSI KOSHER MEAL PLEASE", "DCOS .P/GBR/123", "OSI VIP"]
  line = export_line("DESK5A", [ann], [nonstop], remarks)
  version = "86635ba062b686a9"
  decisions = [
    decision(`"dismiss":1`, "DESK5A", version),
    decision(`"reread":2,"as":"KSML"`, "DESK5A", version),
    decision(`"reread":3,"as":"DOCS .P/GBR/123"`, "DESK5A", version),
    decision(`"add":"OSI CALLED 05JAN"`, "DESK5A", version),
  ]
  run_with("--decisions decided --skip DOCS,OSI,ADTK", [line], decisions, ran => {
    expect ran == CommandResult {
      stdout: "1 upcoming, 0 historical, 0 held; 0 items to review; decisions applied: 4 of 4; "
        + "remarks skipped: 3\n",
    }

    expect attached("upcoming") == ["DESK5A, P1S1 KSML [2]"]
    expect skipped()
      == ["DESK5A 3 DOCS .P/GBR/123", "DESK5A 4 OSI VIP", "DESK5A 5 OSI CALLED 05JAN"]
  })
}

test "skipped.jsonl is saved even if it's empty" with scenarios {
  line = export_line("NONE6A", [ann, bo], [nonstop], ["VGML /P1", "FOID /P2 .PP123"])
  run_with("--skip ADTK", [line], [], ran => {
    expect ran == CommandResult {
      stdout: "0 upcoming, 0 historical, 1 held; 1 item to review; remarks skipped: 0\n",
    }

    expect read_file("out/skipped.jsonl") == ""
  })
}

test "a bad list of codes is a wrong option" with scenarios {
  codes = each("DOCS,,ADTK", "DOCS ADTK", "")
  run_with("--skip '{codes}'", routine_export()[..1], [], ran => {
    expect ran.exit_code == 2 and ran.stdout == "" and read_file("out/review.jsonl") is none
    expect ran.stderr
      == "remodel: --skip must be codes of letters and digits with commas between, "
        + "such as DOCS,TKNE (see --help)\n"
  })
}

const withdrawn = marked(nonstop, "UN")
const first_hop = "ZZ1 LHR DUB 01T10:00Z 01T11:00Z TK"
const second_hop = "ZZ1 DUB JFK 01T12:00Z 01T15:00-05:00 TK"

test "a remark is queued if its entry's flight gains a stop" with scenarios {
  export = [
    export_line("STOP1A", [ann], [withdrawn, first_hop, second_hop], ["WCHC /S1", "OXYG /S1"]),
    export_line("STOP1B", [ann], [nonstop, first_hop, second_hop], ["WCHC /S1", "VGML /S1"]),
    export_line("STOP1C", [ann], [withdrawn, first_hop, second_hop], ["XBAG /S1"]),
  ]
  run_with("", export, [], ran => {
    expect ran == CommandResult { stdout: "1 upcoming, 0 historical, 2 held; 5 items to review\n" }
    expect attached("upcoming") == ["STOP1C"]
    expect queue() == [
      "STOP1A flight_discarded true WCHC /S1",
      "STOP1A flight_discarded true OXYG /S1",
      "STOP1B flight_discarded true WCHC /S1",
      "STOP1B flight_discarded false VGML /S1",
      "STOP1C flight_discarded false XBAG /S1",
    ]
  })
}

test "a description that fits a discarded entry never covers just part of the way" with scenarios {
  renumbered = second_hop.replace("ZZ1", "ZZ7")
  next_day = "ZZ7 DUB JFK 02T12:00Z 02T15:00-05:00 HK"
  back = "ZZ8 DUB LHR 01T15:00Z 01T16:00Z HK"
  export = [
    export_line("FITS2A", [ann], [withdrawn, first_hop, renumbered], ["WCHC ZZ1"]),
    export_line(
      "FITS2B",
      [ann],
      [first_hop, second_hop.replace("TK", "UN"), next_day],
      ["WCHC 01MAR"],
    ),
    export_line("FITS2C", [ann], [withdrawn, first_hop, next_day], ["WCHC LHRJFK"]),
    export_line("FITS2D", [ann], [withdrawn, first_hop, second_hop], ["WCHC LHRJFK"]),
    export_line("FITS2E", [ann], [withdrawn, first_hop, evening, back], ["WCHC /S1"]),
  ]
  run_with("", export, [], ran => {
    expect ran == CommandResult { stdout: "2 upcoming, 0 historical, 3 held; 3 items to review\n" }
    expect attached("upcoming") == ["FITS2D, P1S2 WCHC [1], P1S3 WCHC [1]", "FITS2E, P1S3 WCHC [1]"]
    expect queue() == [
      "FITS2A ambiguous_flight true WCHC ZZ1",
      "FITS2B ambiguous_flight true WCHC 01MAR",
      "FITS2C flight_discarded true WCHC LHRJFK",
    ]
  })
}

test "a badly written assistance code can't be decided away" with scenarios {
  remarks = ["WCHR-LEE/ANN", "wchr.ramp", "WCHR\u{a0}/P1", "SSRWCHR ZZ HK1"]
  export = [
    export_line("DROP3A", [ann], [nonstop], remarks).replace("\u{a0}", `\u00a0`),
    export_line("DROP3B", [ann], [nonstop], ["WCHR BLND /P1"]),
    export_line("DROP3C", [ann], [nonstop], ["WCHR,BLND"]),
  ]
  decisions = [
    decision(`"dismiss":1`, "DROP3A", "7bd0dde8bdaf1e97"),
    decision(`"dismiss":2`, "DROP3A", "7bd0dde8bdaf1e97"),
    decision(`"dismiss":3`, "DROP3A", "7bd0dde8bdaf1e97"),
    decision(`"reread":4,"as":"VGML"`, "DROP3A", "7bd0dde8bdaf1e97"),
    decision(`"reread":1,"as":"WCHR /P1"`, "DROP3B", "926db3d5718f89e7"),
    decision(`"reread":1,"as":"BLND /P1"`, "DROP3C", "c0a07c6f52b229e2"),
  ]
  run_on(export, decisions, ran => {
    expect ran == CommandResult {
      stdout: "0 upcoming, 0 historical, 3 held; 6 items to review; decisions applied: 0 of 6\n",
    }

    expect fields("outcomes", ["outcome"]).all(outcome => outcome == "refused")
  })
}

test "a reread is applied if it and the adds keep every protected code" with scenarios {
  export = [
    export_line("KEEP4A", [ann], [nonstop], ["WCHR BLND /P1"]),
    export_line("KEEP4B", ["MAAS/JAN MR", "MAAS/JO MRS"], [nonstop], ["WCHR -MAAS/J .NOT WCHC"]),
    export_line("KEEP4C", [ann], [nonstop], ["WCHR-LEE/ANN", "OSI NEEDS WCHR", "WHCR"]),
  ]
  decisions = [
    decision(`"reread":1,"as":"BLND /P1"`, "KEEP4A", "e1cc1e3a47c95cea"),
    decision(`"add":"WCHR /P1"`, "KEEP4A", "e1cc1e3a47c95cea"),
    decision(`"reread":1,"as":"WCHR /P2"`, "KEEP4B", "1ea722b918874350"),
    decision(`"reread":1,"as":"WCHR /P1"`, "KEEP4C", "4e826eaf79229a0f"),
    decision(`"dismiss":2`, "KEEP4C", "4e826eaf79229a0f"),
    decision(`"dismiss":3`, "KEEP4C", "4e826eaf79229a0f"),
  ]
  run_on(export, decisions, ran => {
    expect ran == CommandResult {
      stdout: "3 upcoming, 0 historical, 0 held; 0 items to review; decisions applied: 6 of 6\n",
    }

    expect attached("upcoming")
      == ["KEEP4A, P1S1 BLND [1], P1S1 WCHR [2]", "KEEP4B, P2S1 WCHR [1]", "KEEP4C, P1S1 WCHR [1]"]
  })
}

test "a baby who is left off the flight home is queued" with scenarios {
  rebooked = "ZZ4 JFK LHR 08T20:00-05:00 09T08:00Z HK 1"
  by_dublin = "ZZ6 JFK DUB 08T18:00-05:00 09T06:00Z HK 1"
  onward = "ZZ8 DUB LHR 09T08:00Z 09T09:00Z HK 1"
  waitlist = "ZZ3 LHR JFK 01T15:00Z 01T18:00-05:00 HL 1"
  export = [
    export_line("HOME5A", [ann, cy], [nonstop, marked(home, "UN"), rebooked], ["INFT /P1"]),
    export_line("HOME5B", [ann, cy], [nonstop, onward, by_dublin], []),
    export_line("HOME5C", [ann, cy], [nonstop, waitlist], []),
  ]
  run_with("", export, [], ran => {
    expect ran == CommandResult { stdout: "3 upcoming, 0 historical, 0 held; 3 items to review\n" }
    expect fields("review", ["locator", "problem", "traveler", "entries"]) == [
      "HOME5A infant_left_out 2 [3]",
      "HOME5B infant_left_out 2 [2,3]",
      "HOME5C unconfirmed_alternative 1 [2]",
    ]
  })
}

test "listing INFT gives no baby to another adult" with scenarios {
  without_ann = nonstop + " 2 3"
  export = [
    export_line("LAPS6A", [ann, bo, cy], [without_ann], ["INFT /P1"]),
    export_line("LAPS6B", [ann, bo, cy], [nonstop], ["INFT /P2", "OSI 1INF"]),
  ]
  run_with("--skip INFT,OSI", export, [], ran => {
    expect ran == CommandResult {
      stdout: "1 upcoming, 0 historical, 1 held; 1 item to review; remarks skipped: 1\n",
    }

    expect queue() == ["LAPS6A no_adult_on_flight true"]
    expect attached("upcoming") == ["LAPS6B, P3S1 INFT [1], P3S1 lap P2"]
    expect skipped() == ["LAPS6B 2 OSI 1INF"]
  })
}

test "a second file of decisions or list of codes is a wrong option" with scenarios {
  export = [
    export_line("TWICE7", [ann], [nonstop], []),
    export_line("TWICE8", [ann], [nonstop], ["ADTK .BY 01FEB", "OSI VIP"]),
  ]
  (name, first, second) = each(("--decisions", "decided", "more"), ("--skip", "ADTK", "OSI"))
  scenarios.run(main.main, autostart: false, () => {
    write_inputs(export, [decision(`"add":"WCHR /P1"`, "TWICE7", "f0d88595093c76f6")])
    write_file("more", decision(`"add":"VGML /P1"`, "TWICE7", "f0d88595093c76f6"))
    expect run_remodel("{name} {first} {name} {second}")
      == CommandResult { exit_code: 2, stderr: "remodel: {name} was given twice (see --help)\n" }
    expect read_file("out/review.jsonl") is none
  })
}

test "an airport's limits and a listed change of airport decide what connects" with scenarios {
  to_honolulu = "ZZ801 NRT HNL 01T21:00+09:00 01T09:00-10:00 HK"
  in_time = [to_honolulu, "ZZ442 HNL LAX 01T17:00-10:00 02T00:30-08:00 HK"]
  too_soon = [to_honolulu, "ZZ440 HNL LAX 01T10:29-10:00 01T18:00-08:00 HK"]
  listed = ["ZZ12 OSL LHR 01T08:00+01:00 01T09:20Z HK", "ZZ77 LGW MCO 01T12:20Z 01T17:00-05:00 HK"]
  reversed = [
    "ZZ14 OSL LGW 01T08:00+01:00 01T09:20Z HK",
    "ZZ79 LHR MCO 01T12:20Z 01T17:00-05:00 HK",
  ]
  export = [
    export_line("GAPS1A", [ann], in_time, ["WCHR NRTLAX"]),
    export_line("GAPS1B", [ann], too_soon, []),
    export_line("GAPS1C", [ann], listed, ["WCHR OSLMCO"]),
    export_line("GAPS1D", [ann], reversed, ["WCHR OSLMCO"]),
  ]
  scenarios.run(main.main, autostart: false, () => {
    write_inputs(export, [])
    write_file("limits", samples.limits_json.replace("JFK", "HNL"))
    expect run_remodel("")
      == CommandResult { stdout: "3 upcoming, 0 historical, 1 held; 2 items to review\n" }
    expect queue()
      == ["GAPS1B connection_too_short false", "GAPS1D no_such_flight true WCHR OSLMCO"]
  })
}

test "an order is historical from the instant that its last flight lands" with scenarios {
  export = [
    export_line("ASOF2A", [ann], [nonstop], []),
    export_line("ASOF2B", [ann], [nonstop.replace("13:00", "13:01")], []),
    export_line("ASOF2C", [ann], [nonstop, home], []),
    export_line("ASOF2D", [ann], [marked(home, "XX")], []),
    export_line("ASOF2E", [ann], [nonstop], ["WCHR /P2"]),
  ]
  scenarios.run(main.main, autostart: false, () => {
    write_inputs(export, [])
    expect run_remodel("", as_of: "2027-03-01T18:00:00Z")
      == CommandResult { stdout: "2 upcoming, 2 historical, 1 held; 1 item to review\n" }
    expect attached("historical") == ["ASOF2A", "ASOF2D"]
    expect queue() == ["ASOF2E no_such_traveler true WCHR /P2"]
  })
}

test "a retiming in UTC leaves the day unclear, and a change of the clocks doesn't" with scenarios {
  retimed = ["ZZ1 JFK BOS 01T18:00-05:00 01T19:00-05:00 HK", "ZZ1 JFK BOS 02T01:00Z 02T02:00Z TK"]
  two_nights = [
    "ZZ1 JFK BOS 13T23:30-05:00 14T00:30-05:00 HK",
    "ZZ1 JFK BOS 14T23:30-04:00 15T00:30-04:00 HK",
  ]
  export = [export_line("DAYS3A", [ann], retimed, []), export_line("DAYS3B", [ann], two_nights, [])]
  run_with("", export, [], ran => {
    expect ran == CommandResult { stdout: "1 upcoming, 0 historical, 1 held; 1 item to review\n" }
    expect queue() == ["DAYS3A unclear_day true"]
  })
}

test "each twin needs an adult of their own" with scenarios {
  di = "LEE/DI (INF)"
  export = [
    export_line("TWIN4A", [ann, cy, di], [nonstop + " 1 2", nonstop + " 3"], []),
    export_line("TWIN4B", [ann, bo, cy, di], [nonstop], ["INFT /P1,4"]),
    export_line("TWIN4C", ["LEE/SAM MSTR", cy], [nonstop], []),
  ]
  run_with("", export, [], ran => {
    expect ran == CommandResult { stdout: "1 upcoming, 0 historical, 2 held; 2 items to review\n" }
    expect queue() == ["TWIN4A lap_taken true", "TWIN4C no_adult_on_flight true"]
  })
}

test "references of each kind, and a number that fits a lost entry" with scenarios {
  remarks = ["INFT -LEE/B", "BBML", "XBAG ALL ZZ2", "XBAG /P1 08MAR", "VGML /P2", "KSML /P2 /S2"]
  half_rebooked = [
    withdrawn,
    "ZZ1 DUB JFK 08T12:00Z 08T15:00-05:00 UN",
    "ZZ3 LHR JFK 01T15:00Z 01T18:00-05:00 HK",
  ]
  export = [
    export_line("REFS5A", [ann, bo, cy], [nonstop, home], remarks),
    export_line("REFS5B", [ann], half_rebooked, ["WCHC ZZ1"]),
  ]
  run_with("", export, [], ran => {
    expect ran == CommandResult { stdout: "1 upcoming, 0 historical, 1 held; 4 items to review\n" }
    expect queue() == [
      "REFS5A repeated_bag false XBAG /P1 08MAR",
      "REFS5A meals_conflict false VGML /P2",
      "REFS5A meals_conflict false KSML /P2 /S2",
      "REFS5B ambiguous_flight true WCHC ZZ1",
    ]
  })
}

test "a code after a name is protected, and a stale note may be an infant's record" with scenarios {
  export = [
    export_line("HOLD6A", [ann], [nonstop], ["SSR -LEE WCHR/P1"]),
    export_line("HOLD6B", [ann], [nonstop], []),
    export_line("HOLD6C", [ann, cy], [nonstop], []),
  ]
  decisions = [
    decision(`"dismiss":1`, "HOLD6A", "b13aef392604e6dc"),
    decision(`"add":"OSI 1INF"`, "HOLD6B", "0123456789abcdef"),
    decision(`"add":"OSI 1INF"`, "HOLD6C", "0123456789abcdef"),
  ]
  run_on(export, decisions, ran => {
    expect ran == CommandResult {
      stdout: "2 upcoming, 0 historical, 1 held; 2 items to review; decisions applied: 0 of 3\n",
    }

    expect outcomes() == ["1 refused", "2 stale", "3 stale"]
    expect queue() == ["HOLD6B stale_decision true 2", "HOLD6C stale_decision false 3"]
  })
}

test "a repeated locator stops the run" with scenarios {
  export = [
    export_line("SAME7", [ann], [nonstop], []),
    export_line("OTHER7", [bo], [nonstop], []),
    export_line("SAME7", [ann], [home], []),
  ]
  run_with("", export, [], ran => {
    expect ran.exit_code == 1 and ran.stdout == "" and ran.stderr.contains("SAME7")
    expect read_file("out/upcoming.jsonl") is none
  })
}

test "a folder that has a file in it is left as it is" with scenarios {
  scenarios.run(main.main, autostart: false, () => {
    write_inputs([export_line("FULL8", [ann], [nonstop], [])], [])
    write_file("out/upcoming.jsonl", "earlier\n")
    expect run_remodel("") == CommandResult {
      exit_code: 3,
      stderr: "remodel: can't save the results in out: it already exists\n",
    }

    expect read_file("out/upcoming.jsonl") == "earlier\n" and read_file("out/review.jsonl") is none
  })
}
