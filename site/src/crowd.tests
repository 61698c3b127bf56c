import ./rules/markets { markets }

test "every market is busy, and nobody is on the track as the train goes by" {
  lead = each(-9.0, 0.0, timetable.train_length)
  for market in markets {
    crowd = gather(market)
    track = market.track.ground()
    expect crowd.size >= 15 and crowd.any(shopper => outline.is_over(track, shopper.place))
    for shopper in crowd {
      nose = timetable.position_of(market.track, shopper.place) + lead
      expect not outline.is_over(track, shopper.place_when(market, nose))
    }
  }
}
