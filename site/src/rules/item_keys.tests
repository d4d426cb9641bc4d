test "each kind of key is as it has always been saved" {
  expect key_of("Library Roof", ["library roof\n0", "bills\n0"]) == "library roof\n1"
  expect unlisted_key("Buy a van", 2) == "\nBuy a van\n2"
  expect unlisted_key(title_for_line(2), 0) == "\nMotion on line 3\n0"
  expect key_with_cut_line("\nMotion on line 3\n0", "So moved.")
    == "\nMotion on line 3\n0\n\nSo moved."
}

test "a motion's key gives back its line, wherever that's moved or cut" (
  from: u16,
  to: u16,
  repeats: u8,
) {
  key = unlisted_key(title_for_line(from), repeats)
  expect line_in_key(key) == Int(from) and cut_line_in_key(key) is none
  expect key_on_line(key, to) == unlisted_key(title_for_line(to), repeats)

  cut = key_with_cut_line(key, "So moved.")
  expect line_in_key(cut) == Int(from) and cut_line_in_key(cut) == (key[..], "So moved.")
}

test "no other key has a line" {
  expect line_in_key(each(key_of("Motion on line 3", []), unlisted_key("Buy a van", 0))) is none
}
