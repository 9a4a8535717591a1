test "a day that was saved with the coarser gauge keeps its figures" {
  saved = DayV1 {
    minutes: 1,
    solar: 2,
    used: 3,
    unmet: 4,
    lowest_gauge: 5,
    highest_gauge: 6,
    cutoffs: [7; outlet_count],
    clean_solar: 8,
    discharged: 9,
    gauge_fall: 250,
  }

  expect Day.upgrade(saved) == Day {
    minutes: 1,
    solar: 2,
    used: 3,
    unmet: 4,
    lowest_gauge: 5,
    highest_gauge: 6,
    cutoffs: [7; outlet_count],
    clean_solar: 8,
    discharged: 9,
    gauge_fall: full_gauge / 4,
  }
}
