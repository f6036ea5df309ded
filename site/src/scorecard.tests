const benchmarks = Benchmarks { idle: 50, erwin: 190 }

expect benchmarks.star_marks() == [99, 141, 176]

expect [98, 99, 140, 141, 175, 176].map(earned => benchmarks.stars_for(earned))
  == [0, 1, 1, 2, 2, 3]

expect Scorecard(120, -30).earned == 150
