# mixer

A Stet package that mixes a game's sound effects into stereo, without clicks.
