expect [0, 4999, 9999, full].map(level => percent(level)) == ["0%", "49%", "99%", "100%"]
expect [0, 95, 97].map(now => clock(now)) == ["Day 1, 00:00", "Day 1, 23:45", "Day 2, 00:15"]
