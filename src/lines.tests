test "it doesn't matter where the file is cut into pieces" (picks: List<u8>, piece_size: u8) {
  bits = [
    "a 1",
    "bb 20 a",
    " a",
    "\n",
    "\n",
    "\r",
    "\r\n",
    " ",
    "#",
    " 576460752303423488",
    "\u{feff}",
  ]
  text = picks.map(pick => "{bits[pick % bits.size]}").join("")
  expect outcome(text, piece_size % 16) == outcome(text, text.size)
}

fn outcome(text: Str, piece_size: Size) -> (Lines?, BadCost?) {
  (read(text, piece_size) catch e { return (none, e) }, none)
}
