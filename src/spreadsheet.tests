import server/scenarios { Peers, Reply, anonymous, day, move_clock }
import ./bench { calibrate, define, is_refused, request_calibration, usual_bench, with_server }

with scenarios, Peers = usual_bench()

// Returns the cells under a heading.
fn column(sheet: Reply, heading: Str) -> List<Text> {
  rows = csv.rows(sheet.body, ',')
  expect rows.all(row => row.size == rows[0].size)
  at = rows[0].find(heading) else panic("no column has that heading")
  rows[1..].map(row => row[at])
}

test "a calibration's sheet has its delays, and blanks where there are none" {
  with_server(() => {
    define("east", ["scope", "pulser", "loose", "absent"])
    done = calibrate("east")
    sheet = anonymous().get("/rigs/east/calibrations/1/sheet.csv")
    expect sheet.header("content-type").starts_with("text/csv")
    expect sheet.header("content-disposition").contains("east-calibration-1.csv")
    expect column(sheet, "instrument") == ["scope", "pulser", "loose", "absent"]
    expect column(sheet, "status") == ["aligned", "aligned", "unstable", "unmeasured"]
    expect column(sheet, "fault") == ["", "", "", "bad_reply"]
    expect column(sheet, "arrival_ps") == ["1010", "1980", "", ""]
    expect column(sheet, "spread_ps") == ["20", "0", "21", ""]
    expect column(sheet, "delay_ticks") == ["9", "0", "", ""]
    expect column(sheet, "delay_ps") == ["900", "0", "", ""]
    expect column(sheet, "endpoint")[1] == done.text_at("instruments.1.endpoint")
    for heading in ["rig", "requested_at", "finished_at", "tick_ps", "tolerance_ps", "probes"] {
      expect column(sheet, heading).all(value => value == done.text_at(heading))
    }
  })
}

test "a name isn't run as a formula or taken for a date, and a negative time stays a number" {
  with_server(() => {
    Peers.readings["3-4"] = [-250]
    define("east", ["=1+1", "3-4", "a,\"b\""])
    _ = calibrate("east")
    sheet = anonymous().get("/rigs/east/history.csv")
    expect column(sheet, "instrument") == ["'=1+1", "'3-4", "a,\"b\""]
    expect column(sheet, "arrival_ps") == ["", "-250", ""]
  })
}

test "a name such as OCT1 isn't taken for a day of that month" {
  with_server(() => {
    define("dec-2", ["OCT1", "scope 1"])
    _ = calibrate("dec-2")
    sheet = anonymous().get("/rigs/dec-2/calibrations/1/sheet.csv")
    expect column(sheet, "instrument") == ["'OCT1", "scope 1"]
    expect column(sheet, "rig") == ["'dec-2", "'dec-2"]
  })
}

// Checks how both downloads show the instruments that have these names.
fn expect_names(names: [Text], shown: [Text]) {
  with_server(() => {
    define("east", names.map(name => name[..]))
    _ = calibrate("east")
    for path in ["history.csv", "calibrations/1/sheet.csv"] {
      expect column(anonymous().get("/rigs/east/{path}"), "instrument") == shown
    }
  })
}

test "a month with a day or a year is marked, however it's written" {
  month = each(
    "January",
    "February",
    "March",
    "April",
    "May",
    "June",
    "July",
    "August",
    "September",
    "Sept",
    "October",
    "November",
    "December",
  )

  var names = List<Text>()
  for word in [month, month[..3]] {
    for gap in ["", " ", "-", "/", ". "] {
      for date in ["{word}{gap}1", "12{gap}{word}", "{word}{gap}2027", "5{gap}{word}{gap}27"] {
        for name in [date, date.upper_ascii(), date.lower_ascii()] { names.push_unique(name) }
      }
    }

    names.push_unique("{word} 5, 2027")
  }

  expect_names(names, names.map(name => "'{name}"))
}

test "a name that's no date is left as it is" {
  names: List<Text> = [
    "scope 1", "ch2", "T1", "MA1", "marker 1", "Oct", "bench-mar-2027", "12", "#1",
  ]
  expect_names(names, names)
}

test "what could be taken for a formula is marked after a comma too, but not after a space" {
  expect_names(["ch1,+5V", "+5V", "ch4 +5V"], ["ch1,'+5V", "'+5V", "ch4 +5V"])
}

fn history(query: Str) -> Reply { anonymous().get("/rigs/east/history.csv?{query}") }

test "a history has the rig's calibrations in order, and can be limited to some days" {
  with_server(() => {
    define("east-2", ["scope"])
    _ = calibrate("east-2")
    define("east", ["scope", "pulser"])
    expect column(history(""), "calibration") == []
    for _ in 0..2 {  // on March 1 and 8
      _ = calibrate("east")
      move_clock(day * 7)
    }

    _ = request_calibration("east")
    all = history("")
    expect column(all, "calibration") == ["1", "1", "2", "2", "3"]
    expect column(all, "calibration_status") == ["done", "done", "done", "done", "pending"]
    expect column(history("from=2027-03-02"), "calibration") == ["2", "2", "3"]
    expect column(history("to=2027-03-07"), "calibration") == ["1", "1"]
    expect column(history("from=2027-03-08&to=2027-03-08"), "calibration") == ["2", "2"]
  })
}

test "a download is refused if there's nothing to show, or its days make no sense" {
  with_server(() => {
    expect history("").status() == 404
    define("east", ["scope"])
    _ = request_calibration("east")
    expect is_refused(anonymous().get("/rigs/east/calibrations/1/sheet.csv"), "not_done")
    expect anonymous().get("/rigs/east/calibrations/2/sheet.csv").status() == 404
    expect history("from=yesterday").status() == 400
    expect history("from=2027-03-02&to=2027-03-01").status() == 400
  })
}
