// The shows and the output that several subjects' tests share.

pub const ann_and_bo = """
  limit 10
  diver Ann sinks 4 rises 3
  diver Bo sinks 5.5 rises 1

  """

pub const duet = "{ann_and_bo}cue ^v Bo's solo"

pub const punctual_show = ann_and_bo + """
  cue ^v Solo
  due 20
  hold 4.5
  cue v^ Reply
  hold 3
  # On the last chord.
  due 45.5
  cue ^^ Bow
  """

pub const rushed_show = """
  limit 6
  diver Limpet sinks 3 rises 1
  diver Manta sinks 4 rises 2
  cue vv Duet
  due 10
  hold 8
  cue v^ Limpet alone
  due 20
  hold 2
  cue ^v Manta alone
  due 21
  hold 60
  cue ^^ Bow
  due 30
  """

pub const schedule_header = "start_s,end_s,from_kpa,to_kpa,cue\n"
