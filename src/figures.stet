// Numbers and charts, in the few columns that a row has for them.
import ./history { Length }

const bars = ["▁", "▂", "▃", "▄", "▅", "▆", "▇", "█"]
const suffixes = ["", "k", "M", "G", "T", "P", "E", "Z", "Y"]

// 100 is the whole of one processor.
pub fn percent(ticks: i128, length: Length) -> Text {
  tenths = (ticks * 1000 + length / 2) / length
  if tenths < 100_000 { "{tenths / 10}.{tenths % 10}" } else { compact(tenths / 10) }
}

// At most five digits, and a suffix if that takes one.
pub fn compact(number: i128) -> Text {
  var digits = number, scale = 0
  while digits >= 100_000 and scale < suffixes.size - 1 {
    digits /= 1000
    scale += 1
  }

  "{digits}{suffixes[scale]}"
}

// A full bar is one processor, or the highest share if that's more. Only no use at all is blank.
pub fn sparkline(uses: [(i128, Length)]) -> Text {
  thousandths = uses.map(((ticks, length)) => (ticks * 1000 + length - 1) / length)
  full = max(thousandths.max() else 0, 1000)
  thousandths
    .map(share => if share == 0 { " " } else { bars[Int((share * bars.size - 1) / full)] })
    .join("")
}

test percent {
  0, 100           => "0.0"
  2, 3             => "66.7"
  100, 200         => "50.0"
  380, 100         => "380.0"
  12_800, 100      => "12800"
  5_000_000_000, 1 => "500G"
}

test compact {
  99_999          => "99999"
  100_000         => "100k"
  Int.max_value() => "9223P"
}

expect sparkline([]) == ""
expect sparkline([(0, 100), (1, 9000), (50, 100), (100, 200), (100, 100)]) == " ▁▄▄█"
expect sparkline([(100, 100), (400, 100)]) == "▂█"
