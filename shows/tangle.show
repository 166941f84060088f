# Two of these cues have no plan.
limit 6

diver Limpet  sinks 3     rises 1
diver Manta   sinks 4     rises 2
diver Nemo    sinks 6.5   rises 0.5

cue vv^  Duet
cue ^v^  Manta alone
cue v^^  Limpet alone
cue vvv  All down
