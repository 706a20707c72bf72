expect sky(0) == sunset and sky(100) == sunset and sky(game.round_ticks).r < sky(1800).r < sunset.r
