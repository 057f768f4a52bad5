// Words that several panels share.
import ../rules/tools { Tool }

const fractions: List<Text> = ["", "¼", "½", "¾"]

pub fn hours(quarters: Int) -> Text {
  if 0 < quarters < 4 { return "{fractions[quarters]} h" }
  "{quarters / 4}{fractions[quarters % 4]} h"
}

expect [0, 1, 4, 23, 48].map(hours) == ["0 h", "¼ h", "1 h", "5¾ h", "12 h"]

pub table tool_name(tool: Tool) -> Str {
  :reeds  => "Reeds"
  :screen => "Screen"
  :sickle => "Sickle"
  :rake   => "Rake"
}
