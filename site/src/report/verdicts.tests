import test_tabs { css }
import ../helpers { open_report, wide_diary }

with test_tabs

test "with two or more rematches, every verdict is listed, from the oldest" {
  set_time_limit(2m)
  verdicts: List<Text> = [
    "After 6 generations 2.6× as hard They lasted 13.5 s, and the founders 5.3 s.",
    "After 10 generations 4.0× as hard They lasted 24.0 s, and the founders 6.0 s.",
    "After 14 generations about as hard They lasted 21.0 s, and the founders 20.0 s.",
  ]
  (hunts, listed) = each((7, 0), (11, 0), (12, 2), (16, 2), (17, 3))
  expect open_report(wide_diary(hunts)).texts(css(".verdicts li")) == verdicts[..listed]
}

test "an earlier verdict that went the other way is listed as easier" {
  set_time_limit(2m)
  var diary = wide_diary(12)
  diary.records[6].survival = List.filled(12, 30_000)
  expect open_report(diary).texts(css(".verdicts li"))[0]
    == "After 6 generations easier They lasted 13.5 s, and the founders 30.0 s."
}
