// Lines that look the same, but are made of different characters.
import unicode
import ./playing { play, to_bed, with_an_offer }
import ./request

test "a name is found as it's shown, however its spaces and accents were typed" {
  var story = with_an_offer()
  expect play(edit story, "call it the\u{a0}usual").contains(`you need only say "the usual".`)
  expect play(edit story, "{to_bed}, call it the usual").starts_with("You already have a habit")
  expect play(edit story, "call it CAFE\u{301}").contains("you need only say \"caf\u{e9}\".")
  expect play(edit story, "the usual").starts_with(`You go through "the usual"`)
  expect play(edit story, "caf\u{e9}").contains("before: \"the usual\", \"caf\u{e9}\".")
  expect play(edit story, "break\u{a0}cafe\u{301}").starts_with("You give up \"caf\u{e9}\".")
  expect play(edit story, "break the\u{3000}usual").starts_with(`You give up "the usual".`)
  expect play(edit story, "habits").starts_with("You have no habits")
}

const white_space = "\t\n\u{b}\u{c}\r \u{85}\u{a0}\u{1680}\u{2028}\u{2029}\u{202f}\u{205f}\u{3000}"
  + "\u{2000}\u{2001}\u{2002}\u{2003}\u{2004}\u{2005}\u{2006}\u{2007}\u{2008}\u{2009}\u{200a}"

test "any white space is a plain space, anywhere in a line" {
  line = each(" ", " n ", "go  north", "talk to Wilf ", " yes", "call it the usual ", "do a day")
  for space in white_space.chars {
    expect request.parse(line.replace(" ", "{space}")) == request.parse(line)
  }
}

test "a name is composed, even where only its lower case can be" {
  expect request.parse(each("J\u{30c}", "j\u{30c}", "\u{1f0}")) == :follow(name: "\u{1f0}")
}

test "the Greek question mark composes to a semicolon, and is ignored like one" {
  expect request.parse("call it why\u{37e}") == :call_it(name: "why")
}

test "accents and other lookalikes make different names" {
  name = each("cafe", "caf\u{e8}", "\u{441}af\u{e9}", "\u{ff43}af\u{e9}", "ca\u{200b}f\u{e9}")
  expect request.parse(name) != request.parse("caf\u{e9}")
}

test "a line means the same, composed or not" (line: Text) {
  expect request.parse(each(unicode.nfc(line), unicode.nfd(line))) == request.parse(line)
}
