test "a larva can crawl up to the margin, but not into it" {
  var layout = Layout(:wide)
  expect layout.crawl(0, Spot { x: 828, y: 728 })
  expect not layout.crawl(0, Spot { x: 829, y: 728 })
  expect not layout.crawl(0, Spot { x: 828, y: 729 })
  expect not layout.crawl(0, Spot { x: 51, y: 400 })
  expect layout.spots[0] == Spot { x: 828, y: 728 }
}

test "a larva can crawl up to another, but not touch it" {
  var layout = Layout(:tall)
  expect layout.crawl(0, Spot { x: 100, y: 100 })
  expect not layout.crawl(1, Spot { x: 148, y: 100 })
  expect layout.crawl(1, Spot { x: 149, y: 100 })
}

test "a larva is found anywhere within its reach" {
  layout = Layout(:wide)
  expect layout.larva_at(Spot { x: 304, y: 136 }) == 1
  expect layout.larva_at(Spot { x: 305, y: 136 }) is none
  expect layout.larva_at(Spot { x: 300, y: 156 }) is none
}

test "a pixel gives the spot under it at any size, or the nearest one in the picture" {
  expect Frame.wide.spot_at_pixel(100.0, 50.3, 440.0) == Spot { x: 200, y: 101 }
  expect Frame.tall.spot_at_pixel(100.0, 50.3, 1120.0) == Spot { x: 50, y: 25 }
  expect Frame.tall.spot_at_pixel(-3.0, 2000.0, 560.0) == Spot { x: 0, y: 860 }
}
