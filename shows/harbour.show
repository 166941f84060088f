# Pressures are in kPa above the open air's.
limit 12

# The later a diver sinks, the later it rises, so these five can take up any arrangement.
diver Anchovy   sinks 7     rises 5
diver Blenny    sinks 8     rises 4
diver Cuttle    sinks 9     rises 3
diver Dory      sinks 10    rises 2
diver Eel       sinks 11    rises 1

# One mark for each diver, in order: ^ floats, and v lies on the bottom.
cue vv^^^  Ebb
cue ^^^vv  Flood
cue ^v^v^  Ripple
cue v^v^v  Counter-ripple
cue ^^v^^  Cuttle's solo
cue vvvvv  The bow
cue ^^^^^  Curtain call
