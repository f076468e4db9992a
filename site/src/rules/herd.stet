// The buffaloes that there are to choose from.

// `patience` is the itch that sets one off, where a millisecond of scrambling adds 1. `wind_up` and
// `rest` are the milliseconds that it takes before a move and after it.
pub table Buffalo | title: Str | nature: Str | patience: Int | wind_up: Int | rest: Int
    | tick_count: Size | crust_count: Size {
  dozy    | "Old Dozy" | "Slow to anger"  | 1900 | 1500 | 1800 | 26 | 1
  thistle | "Thistle"  | "Rather touchy"  | 1400 | 1100 | 1200 | 42 | 2
  thunder | "Thunder"  | "Always furious" | 900  | 800  | 600  | 54 | 3
}
