// How numbers, rounds, seasons and colors are put into words.
import ./rules/diary { Diary }
import ./rules/disguise { Disguise, Level }
import ./rules/hunt { Time, time_limit }
import ./rules/rounds { Leg, Round }

pub fn tenths(count: Int) -> Text { "{count / 10}.{count % 10}" }

pub fn seconds(milliseconds: Int) -> Text { "{tenths((milliseconds + 50) / 100)} s" }

pub fn fate(time: Time) -> Text {
  if time == time_limit { "Missed" } else { seconds(time) }
}

pub fn round_name(round: Round) -> Text {
  if rounds.is_rematch(round) { return rematch_name(rounds.leg_of(round)) }
  generation_name(rounds.generation_in(round))
}

pub fn generation_name(generation: Int) -> Text { "Generation {generation + 1}" }

table rematch_name(leg: Leg) -> Str {
  :first  => "Rematch"
  :second => "Second rematch"
  :third  => "Third rematch"
}

pub fn continue_to(round: Round) -> Text { "Continue: {round_name(round)}" }

pub fn season_name(diary: Diary) -> Text {
  next = diary.next_round() else return "a finished {diary.wood.name} season"
  article = if diary.wood == :oak { "an" } else { "a" }
  "{article} {diary.wood.name} season (next: {round_name(next)})"
}

pub fn color(disguise: Disguise) -> Text {
  is_pale = disguise.lightness > 70
  shade = if disguise.lightness < 30 { "dark " } else if is_pale { "pale " } else { "" }

  if disguise.vividness < 8 { return "{shade}gray" }
  strength = if disguise.vividness < 35 {
    "dull "
  } else if disguise.vividness > 65 {
    "vivid "
  } else {
    ""
  }

  "{shade}{strength}{hue_name(disguise.hue, is_pale)}"
}

table hue_name(hue: Level, is_pale: Bool) -> Str {
  0..=7   | true  => "pink"
  0..=7   | false => "rust"
  8..=20  | true  => "peach"
  8..=20  | false => "brown"
  21..=36 | _     => "olive"
  37..=79 | _     => "green"
  _       | _     => "teal"
}

const plain = Disguise {
  size: 0,
  raggedness: 0,
  hue: 50,
  vividness: 50,
  lightness: 50,
  place: :bark,
}

expect color(plain) == "green"
expect color(Disguise { ..plain, hue: 12, vividness: 20, lightness: 10 }) == "dark dull brown"
expect color(Disguise { ..plain, vividness: 3, lightness: 90 }) == "pale gray"
expect color(Disguise { ..plain, hue: 7, lightness: 70 }) == "rust"
expect color(Disguise { ..plain, hue: 7, lightness: 71 }) == "pale pink"
expect color(Disguise { ..plain, hue: 8, lightness: 70 }) == "brown"
expect color(Disguise { ..plain, hue: 8, lightness: 71 }) == "pale peach"
expect color(Disguise { ..plain, hue: 20, vividness: 20, lightness: 90 }) == "pale dull peach"
expect color(Disguise { ..plain, hue: 21, lightness: 90 }) == "pale olive"
expect color(Disguise { ..plain, hue: 0, vividness: 3, lightness: 90 }) == "pale gray"
expect seconds(0) == "0.0 s" and seconds(1249) == "1.2 s" and seconds(9950) == "10.0 s"
expect round_name(0) == "Generation 1" and round_name(6) == "Rematch"
expect round_name(7) == "Generation 7" and round_name(11) == "Second rematch"
expect round_name(12) == "Generation 11" and round_name(16) == "Third rematch"
expect fate(29_999) == "30.0 s" and fate(30_000) == "Missed"
