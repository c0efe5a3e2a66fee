# Pairing Duel

A game for two airline crew planners, played over TCP with a line client.
