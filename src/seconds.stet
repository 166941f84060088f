// Times are whole ticks of the simulation. People read and write them in seconds.

pub const ticks_per_second = 50

pub fn in_seconds(ticks: Int) -> Text {
  tenths = ticks * 10 / ticks_per_second
  "{tenths / 10}.{tenths % 10} s"
}
