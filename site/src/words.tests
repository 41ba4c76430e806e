expect [0, 4999, 9999, full].map(level => percent(level)) == ["0%", "49%", "99%", "100%"]
expect [0, 95, 97].map(now => clock(now)) == ["Day 1, 00:00", "Day 1, 23:45", "Day 2, 00:15"]
expect [3, 4, 189].map(ticks => span(ticks)) == ["under an hour", "1 hour", "47 hours"]
expect [2, 90, 1100].map(days => span(days * 96)) == ["2 days", "3 months", "3 years"]
expect outcome(8250, 1) == "a new whorl at 82% and 1 new scar"
expect [0, 1, 200].map(drops => spills(drops)) == ["spills nothing", "spills 1 ml", "spills 1 ml"]
expect holds_back(0, 1) == "pours none of its 50 ml, so that the plant is dormant within 30 days"
