import ./shifts { Shift }

test "any line is either parsed or refused" (words: List<Text>, tail: List<u8>) {
  command = each(
    "",
    "LOGIN ",
    "ENROLL ",
    "POST ",
    "POST smith math 2027-03-01 ",
    "POST smith math 2027-03-01 08:00 15:00 UNTIL ",
    "HOURS ",
    "HOURS 1 08:00 ",
    "ACCEPT ",
    "WITHDRAW ",
    "AWAY ",
  )
  line = concat([command, words.join(" "), tail])
  _ = parse(line) catch _ {}
  _ = parse_login(line) catch _ {}
}

test "a job reads back as it's written" (shift: Shift, cutoff: Cutoff) {
  job = Job { teacher: "o.neil-2", subject: "special_ed", shift }
  expect parse("POST {job.text()}") == :office(:post(job, none))
  expect parse("POST {job.text()} {cutoff.text()}") == :office(:post(job, cutoff))
}
