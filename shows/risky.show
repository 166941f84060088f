limit 6.2
round 0.5
diver Ann sinks 4 rises 3
diver Bo sinks 4.4 rises 2
diver Cy sinks 6.1 rises 1
cue v^^ Solo
cue vvv Dive
