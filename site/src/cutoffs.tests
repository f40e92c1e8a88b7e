const pair = Cutoffs { review_from: 40, decline_from: 60 }

expect pair.reviewing_from(50) == Cutoffs { review_from: 50, decline_from: 60 }
expect pair.reviewing_from(70) == Cutoffs { review_from: 70, decline_from: 70 }
expect pair.declining_from(50) == Cutoffs { review_from: 40, decline_from: 50 }
expect pair.declining_from(30) == Cutoffs { review_from: 30, decline_from: 30 }
