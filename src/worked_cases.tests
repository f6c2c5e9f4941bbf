// The owner's worked cases, run through the real main. The versions are the owner's too.
import json
import server/scenarios { CommandResult, read_file, run_command, write_file }
import ./main
import ./samples { accept, decision }

const outbound = `{"flight":"ZZ1","from":"LHR","to":"JFK","departs":"2027-03-01T10:00:00Z",`
  + `"arrives":"2027-03-01T13:00:00-05:00","status":"HK"}`

const home = `{"flight":"ZZ2","from":"JFK","to":"LHR","departs":"2027-03-08T18:00:00-05:00",`
  + `"arrives":"2027-03-09T06:00:00Z","status":"HK"}`

const waitlist_home = home.replace("HK", "HL")

const to_dublin = `{"flight":"ZZ5","from":"LHR","to":"DUB","departs":"2027-03-01T08:00:00Z",`
  + `"arrives":"2027-03-01T09:00:00Z","status":"HK"}`

const from_dublin = `{"flight":"ZZ6","from":"DUB","to":"JFK","departs":"2027-03-01T11:00:00Z",`
  + `"arrives":"2027-03-01T14:00:00-05:00","status":"HK"}`

const ann = "LEE/ANN MRS"
const bo = "LEE/BO MR"
const cy = "LEE/CY (INF)"
const eve = "LEE/EVE (INF)"

fn booking(locator: Str, names: [Str], flights: [Str], remarks: [Str]) -> Text {
  "\{\"locator\":\"{locator}\",\"names\":[{quoted(names)}],\"flights\":[{flights.join(",")}],"
    + "\"remarks\":[{quoted(remarks)}]}"
}

fn quoted(texts: [Str]) -> Text { texts.map(text => json.quote(text)).join(",") }

fn run_on(export: [Str], decisions: [Str], check: fn(CommandResult)) {
  run_with("--decisions decided", export, decisions, check)
}

fn run_with(options: Str, export: [Str], decisions: [Str], check: fn(CommandResult)) {
  scenarios.run(main.main, autostart: false, () => {
    write_inputs(export, decisions)
    check(run_remodel(options))
  })
}

fn write_inputs(export: [Str], decisions: [Str]) {
  write_file("export", export.join("\n") + "\n")
  write_file("decided", decisions.join("\n") + "\n")
  write_file("limits", `{"default":{"min_minutes":45,"max_minutes":360}}`)
}

fn run_remodel(options: Str) -> CommandResult {
  run_command("export --limits limits {options} --out out --as-of 2027-01-07T00:00:00Z")
}

fn records(name: Str) -> List<json.Doc> {
  (read_file("out/{name}.jsonl") else panic("{name} is missing")).lines().map(json.parse)
}

// Describes each record by those of these fields that it has.
fn fields(name: Str, wanted: [Str]) -> List<Text> {
  records(name).map(record => {
    wanted.filter_map(field => record.root().get(field)?.json().replace("\"", "")).join(" ")
  })
}

fn outcomes() -> List<Text> { fields("outcomes", ["line", "outcome", "was"]) }

fn queue() -> List<Text> {
  fields("review", ["locator", "problem", "holds_order", "text", "decision"])
}

// Describes each order by its services, its laps and the gaps between its journeys.
fn orders(name: Str) -> List<Text> {
  records(name).map(order => {
    var text = "{order.at("locator").text()}"
    for traveler in order.at("travelers").items() {
      for journey in traveler.at("journeys").items() {
        for leg in journey.at("flights").items() {
          place = "P{traveler.at("number").int()}S{leg.at("entry").int()}"
          if leg.get("gap_before") is some(gap) and gap.at("kind").text() == "too_short" {
            text.add(", {place} too_short")
          }

          if leg.get("on_lap_of") is some(adult) { text.add(", {place} lap P{adult.int()}") }
          for service in leg.at("services").items() {
            text.add(", {place} {service.at("code").text()} {service.at("remarks").json()}")
          }
        }
      }
    }

    text
  })
}

test "remarks are reread" with scenarios {
  export = [
    booking("READ1A", ["MOREAU/JEAN MR", "MOREAU/JULIE MRS"], [outbound], ["WCHC -MOREAU/J"]),
    booking(
      "READ1B",
      [ann],
      [outbound, home],
      ["VGML", "SSR WCHR ZZ HK1 LHRJFK0001Y01MAR-1LEE/ANNMRS"],
    ),
    booking("READ1C", [ann], [outbound], ["OSI PAX CANNOT WALK"]),
    booking("READ1D", [ann, bo], [outbound], ["WCHR"]),
  ]
  decisions = [
    decision(`"reread":1,"as":"WCHC /P2"`, "READ1A", "6ba32445ea34d8f7"),
    decision(`"reread":2,"as":"WCHR /S1"`, "READ1B", "b6db432004e3432a"),
    decision(`"reread":1,"as":"WCHC /P1"`, "READ1C", "7791711fee4e2ba5"),
    decision(`"reread":1,"as":"WCHR /P5"`, "READ1D", "a92b25e0baed11bf"),
  ]
  run_on(export, decisions, ran => {
    expect ran == CommandResult {
      stdout: "3 upcoming, 0 historical, 1 held; 1 item to review; decisions applied: 4 of 4\n",
    }

    expect orders("upcoming") == [
      "READ1A, P2S1 WCHC [1]",
      "READ1B, P1S1 VGML [1], P1S1 WCHR [2], P1S2 VGML [1]",
      "READ1C, P1S1 WCHC [1]",
    ]
    expect queue() == ["READ1D no_such_traveler true WCHR /P5"]
    expect fields("review", ["version"]) == ["a92b25e0baed11bf"]
  })
}

test "remarks are dismissed" with scenarios {
  export = [
    booking(
      "DISM2A",
      ["BLINDELL/AL MR"],
      [outbound],
      ["CTCM -BLINDELL/AL .4412345", "ADTK .BY 01FEB"],
    ),
    booking("DISM2B", [ann], [outbound], ["VGML", "KSML"]),
    booking("DISM2C", [ann, bo, eve], [outbound], ["INFT /P1", "INFT /P2"]),
  ]
  decisions = [
    decision(`"dismiss":1`, "DISM2A", "0758a67e40803392"),
    decision(`"dismiss":2`, "DISM2A", "0758a67e40803392"),
    decision(`"dismiss":1`, "DISM2B", "acedbb7e7a993422"),
    decision(`"dismiss":1`, "DISM2C", "f686f8a2ce9d951c"),
  ]
  run_on(export, decisions, ran => {
    expect ran == CommandResult {
      stdout: "3 upcoming, 0 historical, 0 held; 0 items to review; decisions applied: 4 of 4\n",
    }

    expect orders("upcoming")
      == ["DISM2A", "DISM2B, P1S1 KSML [2]", "DISM2C, P3S1 lap P2, P3S1 INFT [2]"]
    expect fields("outcomes", ["was"])
      == ["CTCM -BLINDELL/AL .4412345", "ADTK .BY 01FEB", "VGML", "INFT /P1"]
  })
}

test "remarks are added" with scenarios {
  export = [
    booking("ADD3A", [ann, bo, eve], [outbound, home], ["VGML /P1"]),
    booking("ADD3B", [ann, bo, eve, "LEE/FAY (INF)"], [outbound], []),
  ]
  decisions = [
    decision(`"add":"INFT /P2 /S1"`, "ADD3A", "a6854f165e0245a7"),
    decision(`"add":"INFT /P1,3"`, "ADD3B", "801ecfeabb92c9fb"),
    decision(`"add":"INFT /P1 /S2"`, "ADD3A", "a6854f165e0245a7"),
    decision(`"add":"INFT /P1,4"`, "ADD3B", "801ecfeabb92c9fb"),
  ]
  run_on(export, decisions, ran => {
    expect ran == CommandResult {
      stdout: "1 upcoming, 0 historical, 1 held; 1 item to review; decisions applied: 4 of 4\n",
    }

    expect orders("upcoming") == [
      "ADD3A, P1S1 VGML [1], P1S2 VGML [1], P3S1 lap P2, P3S1 INFT [2], P3S2 lap P1, P3S2 INFT [3]",
    ]
    expect queue() == ["ADD3B lap_taken true"]
  })
}

test "items are accepted" with scenarios {
  too_soon = from_dublin.replace("T11:00", "T09:40").replace("T14:00", "T12:40")
  alternative = to_dublin.replace("ZZ5", "ZZ7").replace(":00:00Z", ":10:00Z").replace("HK", "HL")
  export = [
    booking("TAKE4A", [ann], [outbound, waitlist_home], ["WCHR /S2"]),
    booking("TAKE4B", [ann], [to_dublin, too_soon, alternative], []),
    booking("TAKE4C", [ann], [outbound, waitlist_home], ["WCHR /S2"]),
  ]
  decisions = [
    decision(accept("assistance_unconfirmed", 1, [1]), "TAKE4A", "cbc2ec0a34f64e6c"),
    decision(accept("connection_too_short", 1, [1, 2]), "TAKE4B", "7a4c5225aa3bab42"),
    decision(accept("unconfirmed_alternative", 1, [3]), "TAKE4B", "7a4c5225aa3bab42"),
    decision(accept("assistance_unconfirmed", 1, [2]), "TAKE4C", "90d1bb92bc8fbe13"),
  ]
  run_on(export, decisions, ran => {
    expect ran == CommandResult {
      stdout: "2 upcoming, 0 historical, 1 held; 1 item to review; decisions applied: 3 of 4\n",
    }

    expect outcomes() == ["1 applied", "2 applied", "3 applied", "4 no_match"]
    expect orders("upcoming") == ["TAKE4A, P1S2 WCHR [1]", "TAKE4B, P1S2 too_short"]
    expect queue() == ["TAKE4C assistance_unconfirmed true"]
  })
}

test "assistance codes and laps can't be waived" with scenarios {
  canceled = outbound.replace(`"HK"`, `"XX","names":[1]`)
  export = [
    booking("KEEP5A", [ann, bo], [outbound], ["SSR WCHR"]),
    booking("KEEP5B", [ann, bo], [outbound], ["WCHR", "BLND"]),
    booking("KEEP5C", [ann, eve], [outbound, canceled], []),
  ]
  decisions = [
    decision(`"dismiss":1`, "KEEP5A", "d727da59a904831c"),
    decision(`"reread":1,"as":"VGML /P1"`, "KEEP5B", "862f00de9d485b1d"),
    decision(`"reread":2,"as":"DEAF /P1"`, "KEEP5B", "862f00de9d485b1d"),
    decision(accept("lap_in_doubt", 2, [1]), "KEEP5C", "f72fcf9db8fa9012"),
    decision(accept("canceled_and_active", 1, [1]), "KEEP5C", "f72fcf9db8fa9012"),
  ]
  run_on(export, decisions, ran => {
    expect ran == CommandResult {
      stdout: "0 upcoming, 0 historical, 3 held; 4 items to review; decisions applied: 1 of 5\n",
    }

    expect outcomes() == ["1 refused", "2 refused", "3 refused", "4 refused", "5 applied"]
    expect queue().last() == "KEEP5C lap_in_doubt true"
  })
}

test "decisions that no longer fit the export" with scenarios {
  export = [
    booking("OLD6A", [bo, ann], [outbound], []),
    booking("OLD6B", [ann], [outbound, home], ["OSI VIP"]),
    booking("OLD6C", [ann], [outbound], ["VGML"]),
  ]
  decisions = [
    decision(`"add":"WCHR /P1"`, "OLD6A", "71cf22466d959247"),
    decision(`"dismiss":1`, "OLD6B", "85eded75e301faac"),
    decision(`"dismiss":1`, "GONE6", "18a9327f66f95e5c"),
    decision(`"dismiss":2`, "OLD6C", "60f78b9825880210"),
  ]
  run_on(export, decisions, ran => {
    expect ran == CommandResult {
      stdout: "2 upcoming, 0 historical, 1 held; 3 items to review; decisions applied: 0 of 4\n",
    }

    expect outcomes() == ["1 stale", "2 stale", "3 no_booking", "4 no_match"]
    expect orders("held") == ["OLD6A"]
    expect queue() == [
      "OLD6A stale_decision true 1",
      "OLD6B not_a_service false OSI VIP",
      "OLD6B stale_decision false 2",
    ]
  })
}

test "malformed decisions" with scenarios {
  export = [
    booking("BAD7A", [ann], [outbound], ["OSI VIP", "RMK PAID", "RMK CALLED", "RMK EMAILED"]),
  ]
  version = "7f1a711eb14d2908"
  decisions = [
    decision(`"dismiss":1`, "BAD7A", version),
    decision(`"reread":1,"as":"VGML"`, "BAD7A", version),
    decision(`"dismiss":2,"add":"VGML"`, "BAD7A", version),
    decision(`"dismiss":3`, "BAD7A", version, reason: " "),
    decision(`"reread":4`, "BAD7A", version),
    decision(`"ad":"WCHR"`, "BAD7A", version),
  ]
  run_on(export, decisions, ran => {
    expect ran.exit_code == 1 and ran.stdout == "" and read_file("out/review.jsonl") is none
    expect ran.stderr.lines().map(line => "{line.words().get(1) else ""}")
      == ["decided:2:", "decided:3:", "decided:4:", "decided:5:", "decided:6:", "nothing"]
  })
}

test "white space is ignored, and an acceptance waits for a later line" with scenarios {
  line = booking("LATE8A", [ann], [to_dublin, from_dublin, waitlist_home], ["WCHR /S3"])
  waiver = decision(accept("assistance_unconfirmed", 1, [2]), "LATE8A", "ef8e3fadff6cce82")
  request = decision(`"add":"WCHR /S1"`, "LATE8A", "ef8e3fadff6cce82")
  run_on(["  {line} \r"], ["", waiver, "", request], ran => {
    expect ran == CommandResult {
      stdout: "1 upcoming, 0 historical, 0 held; 0 items to review; decisions applied: 2 of 2\n",
    }

    expect outcomes() == ["2 applied", "4 applied"]
    expect orders("upcoming") == ["LATE8A, P1S1 WCHR [2], P1S3 WCHR [1]"]
  })
}

fn skipped() -> List<Text> { fields("skipped", ["locator", "remark", "text"]) }

fn routine_export() -> List<Text> {
  remarks = ["DOCS .P/GBR/123", "TKNE .1251234567890C1", "VGML", "ADTK .BY 01FEB", "OSI VIP"]
  [
    booking("SKIP1A", [ann], [outbound], remarks),
    booking("SKIP1B", [ann], [outbound.replace("2027", "2026")], ["ADTK .BY 01FEB"]),
  ]
}

test "routine remarks are skipped" with scenarios {
  run_with("--skip DOCS,TKNE,OSI,ADTK", routine_export(), [], ran => {
    expect ran == CommandResult {
      stdout: "1 upcoming, 1 historical, 0 held; 0 items to review; remarks skipped: 5\n",
    }

    expect orders("upcoming") == ["SKIP1A, P1S1 VGML [3]"]
    expect skipped() == [
      "SKIP1A 1 DOCS .P/GBR/123",
      "SKIP1A 2 TKNE .1251234567890C1",
      "SKIP1A 4 ADTK .BY 01FEB",
      "SKIP1A 5 OSI VIP",
      "SKIP1B 1 ADTK .BY 01FEB",
    ]
  })
}

test "nothing is skipped without the option" with scenarios {
  run_with("", routine_export(), [], ran => {
    expect ran == CommandResult { stdout: "0 upcoming, 0 historical, 2 held; 5 items to review\n" }
    expect read_file("out/skipped.jsonl") is none
  })
}

test "a whole code is matched, in either case" with scenarios {
  remarks = ["ssr adtk .BY 01FEB", "ADTK/P1", "FOID /P9 ZZ HK1", "RMK ADTK SENT"]
  export = [
    booking("CODE3A", [ann], [outbound], remarks),
    booking("CODE3B", [ann], [outbound], ["ADTKX", "DOCS .P/GBR/123"]),
  ]
  run_with("--skip adtk,Foid,ADTK,DOC", export, [], ran => {
    expect ran == CommandResult {
      stdout: "1 upcoming, 0 historical, 1 held; 3 items to review; remarks skipped: 3\n",
    }

    expect skipped()
      == ["CODE3A 1 ssr adtk .BY 01FEB", "CODE3A 2 ADTK/P1", "CODE3A 3 FOID /P9 ZZ HK1"]
  })
}

test "skipped services neither repeat nor conflict" with scenarios {
  line = booking("BAGS4A", [ann], [outbound], ["XBAG .23KG", "XBAG .23KG", "KSML", "VGML"])
  run_with("--skip XBAG,KSML", [line], [], ran => {
    expect ran == CommandResult {
      stdout: "1 upcoming, 0 historical, 0 held; 0 items to review; remarks skipped: 3\n",
    }

    expect orders("upcoming") == ["BAGS4A, P1S1 VGML [4]"]
  })
}

test "decisions come before skipping" with scenarios {
  remarks = ["ADTK .BY 01FEB", "OSI KOSHER MEAL PLEASE", "DCOS .P/GBR/123", "OSI VIP"]
  line = booking("DESK5A", [ann], [outbound], remarks)
  version = "86635ba062b686a9"
  decisions = [
    decision(`"dismiss":1`, "DESK5A", version),
    decision(`"reread":2,"as":"KSML"`, "DESK5A", version),
    decision(`"reread":3,"as":"DOCS .P/GBR/123"`, "DESK5A", version),
    decision(`"add":"OSI CALLED 05JAN"`, "DESK5A", version),
  ]
  run_with("--decisions decided --skip DOCS,OSI,ADTK", [line], decisions, ran => {
    expect ran == CommandResult {
      stdout: "1 upcoming, 0 historical, 0 held; 0 items to review; decisions applied: 4 of 4; "
        + "remarks skipped: 3\n",
    }

    expect orders("upcoming") == ["DESK5A, P1S1 KSML [2]"]
    expect skipped()
      == ["DESK5A 3 DOCS .P/GBR/123", "DESK5A 4 OSI VIP", "DESK5A 5 OSI CALLED 05JAN"]
  })
}

test "skipped.jsonl is saved even if it's empty" with scenarios {
  line = booking("NONE6A", [ann, bo], [outbound], ["VGML /P1", "FOID /P2 .PP123"])
  run_with("--skip ADTK", [line], [], ran => {
    expect ran == CommandResult {
      stdout: "0 upcoming, 0 historical, 1 held; 1 item to review; remarks skipped: 0\n",
    }

    expect read_file("out/skipped.jsonl") == ""
  })
}

test "a bad list of codes is a wrong option" with scenarios {
  codes = each("DOCS,,ADTK", "DOCS ADTK", "")
  run_with("--skip '{codes}'", routine_export()[..1], [], ran => {
    expect ran.exit_code == 2 and ran.stdout == "" and read_file("out/review.jsonl") is none
    expect ran.stderr
      == "remodel: --skip must be codes of letters and digits with commas between, "
        + "such as DOCS,TKNE (see --help)\n"
  })
}

const withdrawn = outbound.replace("HK", "UN")

const first_hop = `{"flight":"ZZ1","from":"LHR","to":"DUB","departs":"2027-03-01T10:00:00Z",`
  + `"arrives":"2027-03-01T11:00:00Z","status":"TK"}`

const second_hop = `{"flight":"ZZ1","from":"DUB","to":"JFK","departs":"2027-03-01T12:00:00Z",`
  + `"arrives":"2027-03-01T15:00:00-05:00","status":"TK"}`

test "a remark is queued if its entry's flight gains a stop" with scenarios {
  export = [
    booking("STOP1A", [ann], [withdrawn, first_hop, second_hop], ["WCHC /S1", "OXYG /S1"]),
    booking("STOP1B", [ann], [outbound, first_hop, second_hop], ["WCHC /S1", "VGML /S1"]),
    booking("STOP1C", [ann], [withdrawn, first_hop, second_hop], ["XBAG /S1"]),
  ]
  run_with("", export, [], ran => {
    expect ran == CommandResult { stdout: "1 upcoming, 0 historical, 2 held; 5 items to review\n" }
    expect orders("upcoming") == ["STOP1C"]
    expect queue() == [
      "STOP1A flight_discarded true WCHC /S1",
      "STOP1A flight_discarded true OXYG /S1",
      "STOP1B flight_discarded true WCHC /S1",
      "STOP1B flight_discarded false VGML /S1",
      "STOP1C flight_discarded false XBAG /S1",
    ]
  })
}

test "a description that fits a discarded entry never covers just part of the way" with scenarios {
  renumbered = second_hop.replace("ZZ1", "ZZ7")
  next_day = renumbered.replace("03-01", "03-02").replace("TK", "HK")
  evening = outbound.replace("ZZ1", "ZZ3").replace("T10", "T20").replace("T13", "T23")
  back = `{"flight":"ZZ8","from":"DUB","to":"LHR","departs":"2027-03-01T15:00:00Z",`
    + `"arrives":"2027-03-01T16:00:00Z","status":"HK"}`
  export = [
    booking("FITS2A", [ann], [withdrawn, first_hop, renumbered], ["WCHC ZZ1"]),
    booking("FITS2B", [ann], [first_hop, second_hop.replace("TK", "UN"), next_day], ["WCHC 01MAR"]),
    booking("FITS2C", [ann], [withdrawn, first_hop, next_day], ["WCHC LHRJFK"]),
    booking("FITS2D", [ann], [withdrawn, first_hop, second_hop], ["WCHC LHRJFK"]),
    booking("FITS2E", [ann], [withdrawn, first_hop, evening, back], ["WCHC /S1"]),
  ]
  run_with("", export, [], ran => {
    expect ran == CommandResult { stdout: "2 upcoming, 0 historical, 3 held; 3 items to review\n" }
    expect orders("upcoming") == ["FITS2D, P1S2 WCHC [1], P1S3 WCHC [1]", "FITS2E, P1S3 WCHC [1]"]
    expect queue() == [
      "FITS2A ambiguous_flight true WCHC ZZ1",
      "FITS2B ambiguous_flight true WCHC 01MAR",
      "FITS2C flight_discarded true WCHC LHRJFK",
    ]
  })
}

test "a badly written assistance code can't be decided away" with scenarios {
  remarks = ["WCHR-LEE/ANN", "wchr.ramp", "WCHR\u{a0}/P1", "SSRWCHR ZZ HK1"]
  export = [
    booking("DROP3A", [ann], [outbound], remarks).replace("\u{a0}", `\u00a0`),
    booking("DROP3B", [ann], [outbound], ["WCHR BLND /P1"]),
    booking("DROP3C", [ann], [outbound], ["WCHR,BLND"]),
  ]
  decisions = [
    decision(`"dismiss":1`, "DROP3A", "7bd0dde8bdaf1e97"),
    decision(`"dismiss":2`, "DROP3A", "7bd0dde8bdaf1e97"),
    decision(`"dismiss":3`, "DROP3A", "7bd0dde8bdaf1e97"),
    decision(`"reread":4,"as":"VGML"`, "DROP3A", "7bd0dde8bdaf1e97"),
    decision(`"reread":1,"as":"WCHR /P1"`, "DROP3B", "926db3d5718f89e7"),
    decision(`"reread":1,"as":"BLND /P1"`, "DROP3C", "c0a07c6f52b229e2"),
  ]
  run_on(export, decisions, ran => {
    expect ran == CommandResult {
      stdout: "0 upcoming, 0 historical, 3 held; 6 items to review; decisions applied: 0 of 6\n",
    }

    expect fields("outcomes", ["outcome"]).all(outcome => outcome == "refused")
  })
}

test "a reread is applied if it and the adds keep every protected code" with scenarios {
  export = [
    booking("KEEP4A", [ann], [outbound], ["WCHR BLND /P1"]),
    booking("KEEP4B", ["MAAS/JAN MR", "MAAS/JO MRS"], [outbound], ["WCHR -MAAS/J .NOT WCHC"]),
    booking("KEEP4C", [ann], [outbound], ["WCHR-LEE/ANN", "OSI NEEDS WCHR", "WHCR"]),
  ]
  decisions = [
    decision(`"reread":1,"as":"BLND /P1"`, "KEEP4A", "e1cc1e3a47c95cea"),
    decision(`"add":"WCHR /P1"`, "KEEP4A", "e1cc1e3a47c95cea"),
    decision(`"reread":1,"as":"WCHR /P2"`, "KEEP4B", "1ea722b918874350"),
    decision(`"reread":1,"as":"WCHR /P1"`, "KEEP4C", "4e826eaf79229a0f"),
    decision(`"dismiss":2`, "KEEP4C", "4e826eaf79229a0f"),
    decision(`"dismiss":3`, "KEEP4C", "4e826eaf79229a0f"),
  ]
  run_on(export, decisions, ran => {
    expect ran == CommandResult {
      stdout: "3 upcoming, 0 historical, 0 held; 0 items to review; decisions applied: 6 of 6\n",
    }

    expect orders("upcoming")
      == ["KEEP4A, P1S1 BLND [1], P1S1 WCHR [2]", "KEEP4B, P2S1 WCHR [1]", "KEEP4C, P1S1 WCHR [1]"]
  })
}

test "a baby who is left off the flight home is queued" with scenarios {
  alone = `"HK","names":[1]`
  rebooked =
    home.replace("ZZ2", "ZZ4").replace("T18", "T20").replace("T06", "T08").replace(`"HK"`, alone)
  by_dublin = home.replace("ZZ2", "ZZ6").replace("LHR", "DUB").replace(`"HK"`, alone)
  onward = `{"flight":"ZZ8","from":"DUB","to":"LHR","departs":"2027-03-09T08:00:00Z",`
    + `"arrives":"2027-03-09T09:00:00Z","status":"HK","names":[1]}`
  waitlist = `{"flight":"ZZ3","from":"LHR","to":"JFK","departs":"2027-03-01T15:00:00Z",`
    + `"arrives":"2027-03-01T18:00:00-05:00","status":"HL","names":[1]}`
  export = [
    booking("HOME5A", [ann, cy], [outbound, home.replace("HK", "UN"), rebooked], ["INFT /P1"]),
    booking("HOME5B", [ann, cy], [outbound, onward, by_dublin], []),
    booking("HOME5C", [ann, cy], [outbound, waitlist], []),
  ]
  run_with("", export, [], ran => {
    expect ran == CommandResult { stdout: "3 upcoming, 0 historical, 0 held; 3 items to review\n" }
    expect fields("review", ["locator", "problem", "traveler", "entries"]) == [
      "HOME5A infant_left_out 2 [3]",
      "HOME5B infant_left_out 2 [2,3]",
      "HOME5C unconfirmed_alternative 1 [2]",
    ]
  })
}

test "listing INFT gives no baby to another adult" with scenarios {
  without_ann = outbound.replace(`"HK"`, `"HK","names":[2,3]`)
  export = [
    booking("LAPS6A", [ann, bo, cy], [without_ann], ["INFT /P1"]),
    booking("LAPS6B", [ann, bo, cy], [outbound], ["INFT /P2", "OSI 1INF"]),
  ]
  run_with("--skip INFT,OSI", export, [], ran => {
    expect ran == CommandResult {
      stdout: "1 upcoming, 0 historical, 1 held; 1 item to review; remarks skipped: 1\n",
    }

    expect queue() == ["LAPS6A no_adult_on_flight true"]
    expect orders("upcoming") == ["LAPS6B, P3S1 lap P2, P3S1 INFT [1]"]
    expect skipped() == ["LAPS6B 2 OSI 1INF"]
  })
}

test "a second file of decisions or list of codes is a wrong option" with scenarios {
  export = [
    booking("TWICE7", [ann], [outbound], []),
    booking("TWICE8", [ann], [outbound], ["ADTK .BY 01FEB", "OSI VIP"]),
  ]
  (name, first, second) = each(("--decisions", "decided", "more"), ("--skip", "ADTK", "OSI"))
  scenarios.run(main.main, autostart: false, () => {
    write_inputs(export, [decision(`"add":"WCHR /P1"`, "TWICE7", "f0d88595093c76f6")])
    write_file("more", decision(`"add":"VGML /P1"`, "TWICE7", "f0d88595093c76f6"))
    expect run_remodel("{name} {first} {name} {second}")
      == CommandResult { exit_code: 2, stderr: "remodel: {name} was given twice (see --help)\n" }
    expect read_file("out/review.jsonl") is none
  })
}
