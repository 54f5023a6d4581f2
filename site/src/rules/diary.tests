import ../helpers
import ../wording

test "a diary of any shape, or of none, reads back as it was written" {
  frame = each(none, some(Frame.wide), some(Frame.tall))
  written = Diary { ..helpers.shapeless_diary(7), frame }
  expect json.decode<Diary>(json.encode(written)) == written
}

test "a season of any length is named by its next hunt, or as finished after a rematch" {
  names = List.filled_by(11, i => wording.season_name(helpers.wide_diary(i + 7)))
  expect names == [
    "a finished oak season",
    "an oak season (next: Generation 8)",
    "an oak season (next: Generation 9)",
    "an oak season (next: Generation 10)",
    "an oak season (next: Second rematch)",
    "a finished oak season",
    "an oak season (next: Generation 12)",
    "an oak season (next: Generation 13)",
    "an oak season (next: Generation 14)",
    "an oak season (next: Third rematch)",
    "a finished oak season",
  ]
  expect json.decode<Diary>(json.encode(helpers.wide_diary(17))) == helpers.wide_diary(17)
}
