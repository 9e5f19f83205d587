import ./grade { Child }
import ./mistakes { Mistakes }
import ./roster { Roster, read }
import ./sample_files { invisible, mistakes_in, retyped }
import ./samples { apart }

test "names match whatever their case, spacing or way of typing an accent" {
  roster = read(" Apart , NAME\nzoe\u{308}\u{a0}lee,Ann\n,  Zoë   Lee \n")
  expect roster.children[1].name == "Zoë Lee"
  expect roster.requests == [apart(0, 1)]
}

test "a character that can't be seen doesn't tell two children apart, or make a child" {
  expect mistakes_in("name,apart\nAnn,\nAnn\u{200b},\nBo,Ann\n")
    == ["3: \"Ann\u{200b}\" is also in row 2; add a surname to tell them apart"]
  expect read("name\nAnn\n\u{200b}\n").children.size == 1
}

test "whatever looks the same is the same name, need or heading" (seed: u32) {
  name = "Zoe\u{308}-Ann O'Neil"
  alike = retyped(name, seed)
  expect read("name\n{name}\n{alike}\n") fails Mistakes { .. }

  roster = read("name,support,{retyped("apart", seed)}\n{name},{name},\nBo,{alike},{alike}\n")
  expect roster.requests == [apart(0, 1)]
  expect roster.children[1].support == [name]

  // It's still printed as it was typed, since a joiner or a selector can change how a name is
  // drawn.
  expect read("name\nx{alike}\n").children[0].name.char_count() == 1 + alike.char_count()
}

test "whatever looks blank is blank" {
  blank = each(invisible.char_list())
  expect mistakes_in("name,support\n {blank},IEP\n") == ["2: the name is blank"]
  expect read("{blank}\nname;reading;support;apart;{blank}\nAnn{";{blank}".repeat(4)}\n{blank}\n")
    == Roster { children: [Child { name: "Ann" }], requests: [] }
}

test "other marks, an accent that's left off and Turkish capitals don't match" {
  (first, second) = each(("O'Brien", "O´Brien"), ("Zoë", "Zoe"), ("Işık", "IŞIK"))
  expect key_of(first) != key_of(second)
}
