// How numbers and rounds are put into words.
import ./rules/hunt { Time, time_limit }
import ./rules/season { Round, rematch }

pub fn tenths(count: Int) -> Text { "{count / 10}.{count % 10}" }

pub fn seconds(milliseconds: Int) -> Text { "{tenths((milliseconds + 50) / 100)} s" }

pub fn fate(time: Time) -> Text {
  if time == time_limit { "Missed" } else { seconds(time) }
}

pub fn round_name(round: Round) -> Text {
  if round == rematch { "Rematch" } else { "Generation {round + 1}" }
}

expect seconds(0) == "0.0 s" and seconds(1249) == "1.2 s" and seconds(9950) == "10.0 s"
expect round_name(0) == "Generation 1" and round_name(6) == "Rematch"
expect fate(29_999) == "30.0 s" and fate(30_000) == "Missed"
