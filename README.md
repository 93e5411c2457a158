# Ebb and Flood

A patience game for the terminal. So far it shows the shuffle for a seed: `tmp/main 1`.
