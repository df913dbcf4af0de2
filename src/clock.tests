test parse {
  "1970-01-01 00:01"       => 60
  "1970-01-02T00:00:05"    => 86_405
  "1969-12-31 23:59:59.9"  => -1
  "2027-02-29 07:00"       => none
  "2027-01-08 24:00"       => none
  "2027-01-08 07:00+01:00" => none
  "07:00"                  => none
}

test "a time that's printed reads back the same" (at: Time) {
  expect parse(date_and_time(at)) == at
}

test length {
  0    => "0s"
  59   => "59s"
  60   => "1m"
  605  => "10m05s"
  3600 => "1h00m"
  3725 => "1h02m05s"
}
