import ./hunt { Time }

fn all_lasting(time: Time) -> Record { Record { survival: List.filled(12, time), wrong_pecks: 0 } }

expect judge(all_lasting(12_300), all_lasting(5000)) == :harder(25)
expect judge(all_lasting(5500), all_lasting(5000)) == :harder(11)
expect judge(all_lasting(5499), all_lasting(5000)) == :even
expect judge(all_lasting(4501), all_lasting(5000)) == :even
expect judge(all_lasting(2000), all_lasting(5000)) == :easier(4)
expect judge(all_lasting(0), all_lasting(0)) == :even
