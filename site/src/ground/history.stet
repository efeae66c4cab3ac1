// Recent surveys of the territory, from which the bands on the sand are drawn.
import shading { Vec4 }
import ./territory { Territory }

pub const seconds_between_surveys = 3

// The picture keeps older bands itself. These are enough to draw it again if the GPU is lost.
const most_entries = 32

pub data Entry { number: Int, survey: List<Vec4> }

// The oldest entry comes first.
pub type History { pub readonly entries: List<Entry> = [], recorded: Size = 0 }

pub fn History.new(territory: Territory) -> History {
  var history = History {}
  history.record(territory)
  history
}

pub fn History.record(edit self, territory: Territory) {
  if @entries.size == most_entries { _ = @entries.remove(0) }
  @entries.push(Entry { number: @recorded, survey: territory.survey() })
  @recorded += 1
}
