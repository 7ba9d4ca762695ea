// Messages with their answers written out. They're in backticks, so that "{count}" is plain text.
import plurals { Change, agree }

test "each count is filled in, with commas between thousands" {
  expect agree(`{count}`, 999).text == "999"
  expect agree(`{count} of {count}{count}`, 1000).text == "1,000 of 1,0001,000"
  expect agree(`{count}`, -1234567).text == "-1,234,567"
  expect agree(`{count}`, Int.min_value()).text == "-9,223,372,036,854,775,808"
  expect agree(`{count}`, Int.max_value()).text == "9,223,372,036,854,775,807"
}

test "only the exact placeholder is a count" {
  expect agree(`{{count}} of {Count}, {counts}, { count } or {count`, 2).text
    == `{2} of {Count}, {counts}, { count } or {count`
  expect agree("", 3).text == "" and agree("", 3).changes.is_empty()
}

test "a change starts at a byte of the message as it was given" {
  expect agree(`é: {count}/{count}`, 7).changes == [
    Change { at: 4, old_text: `{count}`, new_text: "7", reason: :count },
    Change { at: 12, old_text: `{count}`, new_text: "7", reason: :count },
  ]
}
