// How times and depths are written.

// The watch begins at six in the morning.
const opening_time = 6 * 60
const day_minutes = 24 * 60

pub fn minute_of_day(minute: Int) -> Int { (opening_time + minute) % day_minutes }
pub fn day(minute: Int) -> Int { (opening_time + minute) / day_minutes + 1 }

pub fn clock(minute: Int) -> Text {
  "{(minute_of_day(minute) / 60).zero_pad(2)}:{(minute_of_day(minute) % 60).zero_pad(2)}"
}

pub fn span(minutes: Int) -> Text {
  if minutes < 60 { "{minutes} min" } else { "{minutes / 60} h {(minutes % 60).zero_pad(2)} min" }
}

// The pieces that a line may be broken between: its words, with each length of time as one.
pub fn unbreakable_pieces(line: Str) -> List<Text> {
  var pieces = List<Text>(), previous = ""
  for word in line.split(' ') {
    if previous == "h" or word is "h" | "min" | "min," {
      pieces[pieces.size - 1] += " {word}"
    } else {
      pieces.push(word)
    }

    previous = word
  }

  pieces
}

pub fn meters(centimeters: Int) -> Text { "{(F64(centimeters) / 100.0).to_fixed(2)} m" }

expect [0, 1079, 1080].map(minute => (day(minute), clock(minute)))
  == [(1, "06:00"), (1, "23:59"), (2, "00:00")]

expect [0, 59, 125].map(span) == ["0 min", "59 min", "2 h 05 min"]

expect unbreakable_pieces("in for {span(144)}, {span(59)} of it")
  == ["in", "for", "2 h 24 min,", "59 min", "of", "it"]

expect meters(181) == "1.81 m" and meters(5) == "0.05 m"
