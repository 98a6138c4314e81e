expect point(90.0, 100.0).x == 100.0
expect point(0.0, 100.0).y == -100.0
