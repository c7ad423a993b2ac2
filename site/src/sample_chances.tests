// Reads a chance back from its words, so that tests can compare what the player compares.
pub fn height_of(label: Str) -> Int {
  match label {
    "<1%" => 0
    ">99%" => 100
    "all" | "certain" => 101
    else => label.strip_suffix("%")?.to_int() else panic("not a chance")
  }
}
