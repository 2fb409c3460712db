test "rows keep their section and line, and lose their padding" {
  text = "\u{feff}# A comment\r\n[Workers]\r\n\r\n  Lan\t| solder, test \r\n[line]\nshape|u"
  expect rows(text) == [
    Row { section: :workers, line_number: 4, cells: ["Lan", "solder, test"] },
    Row { section: :line, line_number: 6, cells: ["shape", "u"] },
  ]
}

test "an accent that was typed separately is joined to its letter" {
  expect rows("[workers]\nHu\u{300}ng |")[0].cells == ["Hùng", ""]
}

test "a row that doesn't fit is refused with its line" {
  expect rows("shape | u") fails Mistake {
    line_number: 1,
    message: "expected a heading first, such as [line]",
  }

  expect rows("\n[people]") fails Mistake {
    line_number: 2,
    message: "expected [line], [equipment], [tasks] or [workers]",
  }

  expect rows("[workers]\nLan") fails Mistake {
    line_number: 2,
    message: "expected 2 cells (name | skills), but found 1",
  }

  expect rows("[workers]\nLan | solder | test") fails Mistake {
    line_number: 2,
    message: "expected 2 cells (name | skills), but found 3",
  }

  expect rows("[workers]\nL\u{1b}[2Jan |") fails Mistake {
    line_number: 2,
    message: "this line has a control character",
  }
}

test "a row that begins with # isn't silently dropped" {
  expect rows("[workers]\n# Lan | solder\n#\n#night shift").is_empty()
  expect rows("[workers]\n#1 | solder") fails Mistake { line_number: 2, .. }
}

test "a row isn't lost in the comment above it, if that ends with a lone carriage return" {
  expect rows("[tasks]\n# The last step\rT9 | Test | 5 | T8 | test |") fails Mistake {
    line_number: 2,
    message: "this line has a control character",
  }
}

expect items(" a, b c,,") == ["a", "b c"]
expect items("").is_empty()

test "seconds are written with a point or a comma" {
  expect read_seconds("12") == 1200
  expect read_seconds(each("12.5", "12,5", "12.50")) == 1250
  expect read_seconds("0.05") == 5
  expect read_seconds("86400") == 8_640_000
}

test "anything else isn't a time" {
  expect read_seconds(
    each("", "-1", "+1", "1.", ".5", "1.000", "1,000", "1.-5", "1.2.3", "1e3", "5 s")
  ) is none
  expect read_seconds(each("86400.01", "99999999999999999999999")) is none
}
