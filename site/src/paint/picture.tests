import ../rules/trunk { Wood }

test "the trunk's outline never cuts in beyond the margin" (wood: Wood, frame: Frame, seed: u32) {
  for point in silhouette(Trunk(wood, frame, seed)) {
    expect point.x <= F64(margin) or point.x >= F64(frame.width - margin)
  }
}
