# Street Pitch Lottery

An HTTP service on Postgres that hands out street vending pitches in a weekly lottery.
