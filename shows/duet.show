limit 10
diver Ann sinks 4 rises 3
diver Bo sinks 5.5 rises 1
cue ^v Bo's solo
