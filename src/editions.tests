expect name(in_main(1_799_474_400)) == "2027-01-09T06:00:00Z"

test "a name reads back" (issued: IssueTime) {
  expect parse_name(name(in_main(issued))) == in_main(issued)
}

test "an edition has only one name" {
  other = each("2027-01-09T06:00:00.5Z", "2027-01-09T07:00:00+01:00", "1969-12-31T23:59:59Z", "")
  expect parse_name(other) is none
}
