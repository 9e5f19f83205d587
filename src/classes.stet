// Reads next year's classes from the command line, where each is a LIMIT or a NAME=LIMIT.
import ./grade { Class, Limit }
import ./spelling { key_of, tidy }

pub data BadClass { message: Text }

pub fn read(words: [Text]) -> List<Class> {
  claim if succeeds {
    result.size == words.size and every at, word in words { ends_in_limit(word, result[at].limit) }
  }

  var classes = List<Class>(), keys = Set<Text>()
  for at, word in words {
    (name, limit_text) = match word.cut_last('=') {
      (before, some(after)) => (tidy(before), after)
      (whole, none) => ("Class {at + 1}", whole)
    }

    limit = read_limit(limit_text) else fail BadClass {
      message: "\"{word}\" needs a limit of 1 or more, as in 24 or \"Room 9=24\"",
    }

    if name.is_empty() or name.char_list().any(char => char.is_unsafe_to_print()) {
      fail BadClass { message: "\"{word}\" needs a printable name before the =" }
    }

    if not keys.add(key_of(name)) {
      fail BadClass { message: "two classes are called \"{name}\"" }
    }

    classes.push(Class { name, limit })
  }

  classes
}

// The limit is the number after the last =, or the whole word if it has none.
spec fn ends_in_limit(word: Str, limit: Int) -> Bool {
  (before, after) = word.cut_last('=')
  parsed_int((after else before).trim()) == limit
}

fn read_limit(text: Str) -> Limit? { Limit.of(try text.trim().to_int()) }

expect read(["24", "Ms Ito = 22"])
  == [Class { name: "Class 1", limit: 24 }, Class { name: "Ms Ito", limit: 22 }]

test "a class needs a limit, and a name of its own" {
  expect read([
    each("0", "-3", "2.5", "Ito", "Ito=", "=24", "a\u{1b}=24", "99999999999999999999"),
  ]) fails BadClass { .. }
  expect read(["Ito=24", "ito=22"]) fails BadClass { message: "two classes are called \"ito\"" }
}
