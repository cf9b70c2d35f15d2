# Who Cracks First

A game of nerve among the suspects in a pie theft, played in a terminal.
