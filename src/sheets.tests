expect [449, 450, -450, -451].map(seconds => round(seconds, 15)) == [0, 900, 0, -900]

expect [0, 360, -900, 90_000].map(seconds => hours_text(seconds))
  == ["0.00", "0.10", "-0.25", "25.00"]
