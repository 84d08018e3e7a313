test "a name may have commas, curly apostrophes and combining marks" {
  typed = each("Smith, John", "D’Andre ‘Dre’ Lee", "राम सिंह", "สมศักดิ์", "A\u{20dd}")
  expect name_from(typed) == typed
}

test "the limit is 40 characters, however the accents are typed" {
  (whole, apart) =
    each(("\u{e9}", "e\u{301}"), ("\u{1ec7}", "e\u{302}\u{323}"), ("\u{95b}", "\u{91c}\u{93c}"))
  expect name_from(whole.repeat(40)) == whole.repeat(40)
    and name_from(apart.repeat(40)) == whole.repeat(40)
  expect name_from(each(whole, apart).repeat(41)) fails :too_long
}

test "marks can't pile up past the limit" {
  expect name_from("x" + "\u{301}".repeat(39)).char_count() == 40
  expect name_from("x" + "\u{301}".repeat(40)) fails :too_long
}

// An older name is 40 letters at most, and its file is named by `unicode.name_key` alone.
test "every letter that has parts counts as one and keeps its key, however it's typed" {
  set_time_limit(120s)
  for code in 0..0x110000 {
    letter = Char.of(u32(code)) else continue
    if not unicode.is_letter(letter) { continue }
    (whole, apart) = ("{letter}", unicode.nfd("{letter}"))

    if apart == whole { continue }
    expect name_from(whole).char_count() == 1 and name_from(apart) == name_from(whole)
    expect key_of(name_from(whole)) == unicode.name_key(whole)
  }
}

// Each row has the ways to type one part of a name, and no two rows are the same part.
const spellings: List<List<Text>> = [
  ["e", "E"],
  ["\u{e9}", "\u{c9}", "e\u{301}", "E\u{301}"],
  ["\u{e8}", "E\u{300}"],
  ["\u{1ec7}", "e\u{302}\u{323}", "E\u{323}\u{302}", "\u{ea}\u{323}"],
  ["\u{91c}"],
  ["\u{95b}", "\u{91c}\u{93c}"],
  ["\u{91c}\u{93e}"],
  ["'", "‘", "’"],
  [","],
  ["."],
  ["-"],
  [" 7", "   7"],
  ["7"],
]

test "two ways of typing a name have one key, and different names never do" {
  var all_keys = Set<Text>()
  for firsts in spellings {
    for seconds in spellings {
      keys =
        Set.of(firsts.flat_map(one => seconds.map(other => key_of(name_from("a{one}{other}")))))
      expect keys.size == 1
      all_keys.add_all(keys)
    }
  }

  expect all_keys.size == spellings.size * spellings.size
}
