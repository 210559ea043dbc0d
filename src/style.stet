// The newsroom's house style, which the operator supplies in a JSON file.
import json { Json }
import ./widths

pub data File is Json { displays: Map<Text, widths.Listing> }

pub type Style { pub readonly displays: Map<Text, widths.Table> }

pub data Mistake { message: Text }

pub fn Style.new(file: File) -> Style fails Mistake {
  var displays = Map<Text, widths.Table>()
  for name, listing in file.displays {
    displays[name] = widths.Table(listing) catch e {
      fail Mistake { message: "in the display {name}, {e}" }
    }
  }

  Style { displays }
}
