const pair = Cutoffs { review_from: 40, decline_from: 60 }

expect Line.all.map(line => pair.at(line)) == [40, 60]
expect pair.moved(:review, 50) == Cutoffs { review_from: 50, decline_from: 60 }
expect pair.moved(:review, 70) == Cutoffs { review_from: 70, decline_from: 70 }
expect pair.moved(:decline, 50) == Cutoffs { review_from: 40, decline_from: 50 }
expect pair.moved(:decline, 30) == Cutoffs { review_from: 30, decline_from: 30 }

test "a band that both cutoffs split is named once" {
  bands = [Span { low: 0, high: 50 }, Span { low: 50, high: 100 }]
  expect Cutoffs { review_from: 51, decline_from: 99 }.split_bands(bands) == [bands[1]]
}
