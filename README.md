# Yo-Yo Down the Sky

A game for the terminal, written in Stet. Start it with `stet run`.
