// How the page puts numbers and lists into words.
import ../rules/own/scores { Hundredths }
import ../rules/people { Candidate, name_of }
import ../rules/tenths { Tenths }

pub fn points(tenths: Tenths) -> Text {
  sign = if tenths < 0 { "−" } else { "" }
  fraction = tenths.abs() % 10
  whole = "{sign}{tenths.abs() / 10}"
  if fraction == 0 { whole } else { "{whole}.{fraction}" }
}

pub fn signed_points(tenths: Tenths) -> Text {
  if tenths < 0 { points(tenths) } else { "+{points(tenths)}" }
}

pub fn two_decimals(figure: Hundredths) -> Text {
  sign = if figure < 0 { "−" } else { "" }
  "{sign}{figure.abs() / 100}.{(figure.abs() % 100).zero_pad(2)}"
}

pub fn signed_two_decimals(figure: Hundredths) -> Text {
  if figure < 0 { two_decimals(figure) } else { "+{two_decimals(figure)}" }
}

pub fn temper(harshness: Int) -> Text {
  if harshness == 0 { return "fair" }
  if harshness > 0 { "harsh by {harshness}" } else { "generous by {-harshness}" }
}

pub fn ordinal(place: Int) -> Text {
  if 11 <= place % 100 <= 13 { return "{place}th" }
  match place % 10 {
    1 => "{place}st"
    2 => "{place}nd"
    3 => "{place}rd"
    else => "{place}th"
  }
}

pub fn listed(items: [Str]) -> Text {
  if items.size < 2 { return items.join("") }
  items[..items.size - 1].join(", ") + " and " + items[items.size - 1]
}

pub fn names(files: [Candidate]) -> Text { listed(files.map(name_of)) }

expect [540, 468, -5, 0].map(points).join(" ") == "54 46.8 −0.5 0"
expect [72, -160].map(signed_points).join(" ") == "+7.2 −16"
expect [10_000, 405, -5, 0].map(two_decimals).join(" ") == "100.00 4.05 −0.05 0.00"
expect [90, -110].map(signed_two_decimals).join(" ") == "+0.90 −1.10"
expect names([]) == "" and names([0]) == "Ada" and names([0, 1, 2]) == "Ada, Bao and Cleo"
expect [1, 2, 3, 4, 11, 13, 22].map(ordinal).join(" ") == "1st 2nd 3rd 4th 11th 13th 22nd"
