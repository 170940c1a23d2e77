import ./helpers { day }

expect day("2001-01-01") == start_of_2001
expect pauses_in("Rose (pause Jun-Sep)") == [Season { first: 601, last: 930 }]
expect pauses_in("Rose, paused from 15 November to Feb") == [Season { first: 1115, last: 229 }]

expect pauses_in("pause Apr, 2 Oct–9 Oct")
  == [Season { first: 401, last: 430 }, Season { first: 1002, last: 1009 }]

expect pauses_in("pause 31 Jun") fails Unreadable { reason: "that month has no day 31" }
expect pauses_in("pause Jnu-Sep") fails Unreadable { .. }
expect pauses_all_year(pauses_in("pause Mar-Aug and Sep-28 Feb"))
expect not pauses_all_year(pauses_in("pause 2 Jan-Dec"))

test "a pause includes both of its ends, and may run over New Year" {
  winter = pauses_in("pause 15 Nov-Feb")
  expect is_paused(winter, day(each("2027-11-15", "2027-12-31", "2028-01-01", "2028-02-29")))
  expect not is_paused(winter, day(each("2027-11-14", "2028-03-01")))

  monsoon = pauses_in("pause Jun-Sep")
  expect is_paused(monsoon, day(each("2027-06-01", "2027-09-30")))
  expect not is_paused(monsoon, day(each("2027-05-31", "2027-10-01")))
}

test "a heading's pause runs to the end of its range" {
  expect pauses_in("Lily (pause Dec through Feb)") == [Season { first: 1201, last: 229 }]
}
