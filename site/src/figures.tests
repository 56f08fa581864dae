expect grams(10.0) == "10 g" and grams(0.5) == "0.5 g" and grams(100.25) == "100.25 g"
expect whole_degrees(359.6) == "0°" and whole_degrees(-90.0) == "270°"
