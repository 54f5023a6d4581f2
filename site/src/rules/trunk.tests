test "even a brood that all like one place find room there" (
  wood: Wood,
  frame: Frame,
  seed: u32,
  liking: Place,
) {
  trunk = Trunk(wood, frame, seed)
  var rng = random.new(seed)
  layout = trunk.settle(List.filled(brood_size, liking), edit rng)
  for spot in layout.spots { expect trunk.place_at(F64(spot.x), F64(spot.y)) == liking }
}

test "each larva settles in the place that it likes" {
  trunk = Trunk(each(Wood.oak, Wood.pine, Wood.birch), each(Frame.wide, Frame.tall), 7)
  likings = List.filled_by(brood_size, larva => Place.all[larva % 4])
  var rng = random.new(1)
  layout = trunk.settle(likings, edit rng)
  expect layout.spots.map(spot => trunk.place_at(F64(spot.x), F64(spot.y))) == likings
}

test "a seed always grows the same trunk, and another seed a different one" {
  expect Trunk(:oak, :wide, 1) == Trunk(:oak, :wide, 1)
  expect Trunk(:oak, :wide, 1).patches != Trunk(:oak, :wide, 2).patches
}

test "there's moss enough for a whole brood on a narrow pine" {
  trunk = Trunk(:pine, :tall, 5)
  var rng = random.new(5)
  layout = trunk.settle(List.filled(brood_size, Place.moss), edit rng)
  expect layout.spots.all(spot => trunk.place_at(F64(spot.x), F64(spot.y)) == :moss)
}
