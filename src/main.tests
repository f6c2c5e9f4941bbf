// These tests run the real main on a simulated machine.
import json
import server/scenarios {
  CommandResult, check_all_or_nothing, read_file, run_command, start_command, write_file,
}
import ./bookings { read_booking }
import ./samples { booking, decision, limits_json }

const command = "export --limits limits --out out --as-of 2027-03-05T00:00:00Z"

fn line(locator: Str, day: Str, remarks: [Str] = []) -> Text {
  entry = "ZZ1 LHR CDG {day}T09:00Z {day}T10:00Z HK"
  json.encode(booking(["LEE/ANN"], [entry], remarks)).replace("ABC123", locator)
}

fn with_export(lines: [Str], scene: fn()) {
  scenarios.run(main, autostart: false, () => {
    write_file("export", lines.join("\r\n"))
    write_file("limits", limits_json)
    scene()
  })
}

fn locators_in(path: Str) -> List<Text> {
  contents = read_file(path) else panic("{path} is missing")
  contents.lines().map(record => json.parse(record).at("locator").text())
}

test "each order goes to one file, in the export's order" with scenarios {
  with_export([line("C", "09"), line("B", "01"), " ", line("A", "07")], () => {
    expect run_command(command)
      == CommandResult { stdout: "2 upcoming, 1 historical, 0 held; 0 items to review\n" }
    expect locators_in("out/upcoming.jsonl") == ["C", "A"]
    expect locators_in("out/historical.jsonl") == ["B"]
    expect read_file("out/held.jsonl") == "" and read_file("out/review.jsonl") == ""
  })
}

test "a held order is in neither of the released files, even if it's in the past" with scenarios {
  with_export(
    [line("A", "09", ["WCHR /P2"]), line("B", "01", ["BLND /S2"]), line("C", "09", ["VGML /P2"])],
    () => {
      expect run_command(command)
        == CommandResult { stdout: "1 upcoming, 0 historical, 2 held; 3 items to review\n" }
      expect locators_in("out/upcoming.jsonl") == ["C"]
      expect locators_in("out/held.jsonl") == ["A", "B"]
      expect read_file("out/review.jsonl")?.lines().first()
        == `{"locator":"A","version":"e524bc4c650a5b76","problem":"no_such_traveler","holds_order":true,`
          + `"explanation":"nobody in the booking fits the remark","remark":1,"text":"WCHR /P2","entries":[]}`
    },
  )
}

test "without --as-of, the clock divides the orders" with scenarios {
  past = line("A", "01").replace("2027", "1960")
  with_export([past, line("B", "01").replace("2027", "9000")], () => {
    expect run_command("export --limits limits --out out").exit_code == 0
    expect locators_in("out/historical.jsonl") == ["A"]
    expect locators_in("out/upcoming.jsonl") == ["B"]
  })
}

test "every bad line is reported, and nothing is written" with scenarios {
  with_export([line("A", "01"), "", "[]", line("A", "02")], () => {
    expect run_command(command) == CommandResult {
      exit_code: 1,
      stderr: "remodel: export:3: must be an object\n"
        + "remodel: export:4: locator A is also on line 1\n"
        + "remodel: nothing was written: 2 bad lines\n",
    }

    expect read_file("out/historical.jsonl") is none
  })
}

test "a locator can't be used again, however many bookings come between" with scenarios {
  with_export([line("A", "01"), line("B", "01"), line("C", "09"), line("A", "09")], () => {
    expect run_command(command) == CommandResult {
      exit_code: 1,
      stderr: "remodel: export:4: locator A is also on line 1\n"
        + "remodel: nothing was written: 1 bad line\n",
    }
  })
}

test "missing files, bad limits and a time with no offset" with scenarios {
  with_export([], () => {
    expect run_command("gone --limits limits --out out")
      == CommandResult { exit_code: 2, stderr: "remodel: \"gone\": no such file or folder\n" }
    expect run_command(command.trim_suffix("Z")).exit_code == 2
    write_file("limits", `{}`)
    expect run_command(command)
      == CommandResult { exit_code: 1, stderr: "remodel: limits: \"default\": is needed\n" }
  })
}

test "earlier results are never replaced" with scenarios {
  with_export([line("A", "01")], () => {
    expect run_command(command).exit_code == 0
    write_file("export", line("B", "01"))
    expect run_command(command) == CommandResult {
      exit_code: 3,
      stderr: "remodel: can't save the results in out: it already exists\n",
    }

    expect locators_in("out/historical.jsonl") == ["A"]
  })
}

test "of two runs at once into one folder, just one succeeds" with scenarios {
  with_export([line("A", "01")], () => {
    write_file("other", line("B", "01"))
    first = start_command(command)
    second = start_command(command.replace("export", "other"))
    codes = [first.wait_for_exit(1m), second.wait_for_exit(1m)]
    expect codes == [0, 3] or codes == [3, 0]
    expect locators_in("out/historical.jsonl") == if codes[0] == 0 { ["A"] } else { ["B"] }
  })
}

test "whatever fails, all four files are there or none is" with scenarios {
  with_export([line("A", "01"), line("B", "09")], () => check_all_or_nothing(command))
}

const deciding = "{command} --decisions decided"

fn decision_on(booking_line: Str, action: Str) -> Text {
  seen = read_booking(booking_line)
  decision(action, seen.locator, seen.version)
}

test "every decision has an outcome, in the file's order" with scenarios {
  (first, second) = (line("A", "09", ["WCHR /P2"]), line("B", "09", ["OSI VIP"]))
  decisions = [
    decision_on(second, `"dismiss":1`),
    decision_on(line("C", "09"), `"add":"WCHR"`),
    decision_on(first, `"reread":1,"as":"WCHR /P1"`),
    decision_on(line("B", "08"), `"add":"VGML"`),
  ]
  with_export([first, second], () => {
    write_file("decided", decisions.join("\r\n \r\n"))
    expect run_command(deciding) == CommandResult {
      stdout: "2 upcoming, 0 historical, 0 held; 1 item to review; decisions applied: 2 of 4\n",
    }

    fields = decisions.map(text => "{text[1..text.size - 1]}")
    expect read_file("out/outcomes.jsonl")
      == "\{\"line\":1,{fields[0]},\"outcome\":\"applied\",\"was\":\"OSI VIP\"}\n"
        + "\{\"line\":3,{fields[1]},\"outcome\":\"no_booking\"}\n"
        + "\{\"line\":5,{fields[2]},\"outcome\":\"applied\",\"was\":\"WCHR /P2\"}\n"
        + "\{\"line\":7,{fields[3]},\"outcome\":\"stale\"}\n"
    expect json.parse(read_file("out/review.jsonl") else "").at("decision").int() == 7
  })
}

test "there are outcomes just when the option is given, even for an empty file" with scenarios {
  with_export([line("A", "09")], () => {
    write_file("decided", "")
    expect run_command(deciding).stdout.ends_with("to review; decisions applied: 0 of 0\n")
    expect read_file("out/outcomes.jsonl") == ""
    expect run_command(command.replace("out out", "out plain")).exit_code == 0
    expect read_file("plain/outcomes.jsonl") is none
  })
}

test "every bad line of both files is reported, and nothing is written" with scenarios {
  with_export([line("A", "01"), "[]"], () => {
    dismissal = decision_on(line("A", "01"), `"dismiss":1`)
    write_file("decided", concat(["{dismissal}\n[]\n\n{dismissal}\n".bytes, [0xff]]))
    expect run_command(deciding) == CommandResult {
      exit_code: 1,
      stderr: "remodel: decided:2: must be an object\n"
        + "remodel: decided:4: remark 1 is also decided on line 1\n"
        + "remodel: decided:5: must be JSON in UTF-8\n"
        + "remodel: export:2: must be an object\n"
        + "remodel: nothing was written: 4 bad lines\n",
    }

    expect read_file("out/historical.jsonl") is none
  })
}

test "an unreadable file exits with 2, even if the other has a bad line" with scenarios {
  with_export(["[]"], () => {
    expect run_command(deciding)
      == CommandResult { exit_code: 2, stderr: "remodel: \"decided\": no such file or folder\n" }
    write_file("decided", "[]")
    expect run_command(deciding.replace("export", "gone")).exit_code == 2
  })
}

test "whatever fails, all five files are there or none is" with scenarios {
  noted = line("A", "01", ["OSI VIP"])
  with_export([noted], () => {
    write_file("decided", decision_on(noted, `"dismiss":1`))
    check_all_or_nothing(deciding)
  })
}

test "skipped remarks are saved in the export's order, even a held order's" with scenarios {
  held = line("B", "09", ["OSI VIP", "WCHR /P2", "OSI VIP"])
  flown = line("A", "01", ["ssr tkne .125"])
  with_export([held, flown], () => {
    expect run_command("{command} --skip TKNE,osi") == CommandResult {
      stdout: "0 upcoming, 1 historical, 1 held; 1 item to review; remarks skipped: 3\n",
    }

    saved = (read_file("out/skipped.jsonl") else panic("nothing was saved"))
      .replace(read_booking(held).version, "vB")
      .replace(read_booking(flown).version, "vA")
    expect saved.lines() == [
      `{"locator":"B","version":"vB","remark":1,"text":"OSI VIP"}`,
      `{"locator":"B","version":"vB","remark":3,"text":"OSI VIP"}`,
      `{"locator":"A","version":"vA","remark":1,"text":"ssr tkne .125"}`,
    ]
  })
}

test "whatever fails, the skipped remarks are saved with the orders or not at all" with scenarios {
  with_export([line("A", "01", ["OSI VIP"])], () => check_all_or_nothing("{command} --skip OSI"))
}

test "no option may be given twice, in any form, even with the same value" with scenarios {
  (name, value) = each(
    ("--limits", "limits"),
    ("--out", "out"),
    ("--as-of", "2027-03-05T00:00:00Z"),
    ("--decisions", "decided"),
    ("--skip", "OSI"),
  )
  again = "{name}{each(" ", "=")}{value}"
  arguments = each("{again} {deciding} --skip OSI", "{deciding} --skip OSI {again}")
  with_export([line("A", "09")], () => {
    write_file("decided", "")
    expect run_command(arguments)
      == CommandResult { exit_code: 2, stderr: "remodel: {name} was given twice (see --help)\n" }
    expect read_file("out/upcoming.jsonl") is none
  })
}
