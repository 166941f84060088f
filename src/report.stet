// The words that are printed around the dance.
import unicode
import ./pressure { in_kpa }
import ./show { Show }

pub fn cast_list(show: Show) -> Text {
  var rows: List<List<Text>> = [["lane", "diver", "sinks at", "rises at"]]
  for lane, diver in show.divers {
    rows.push(["{lane + 1}", diver.name, in_kpa(diver.sinks_at), in_kpa(diver.rises_at)])
  }

  listing = unicode.format_table(rows, [:right, :left, :right, :right])
  "Pressures are in kPa. The tank's limit is {in_kpa(show.limit)}.\n\n{listing}"
}
