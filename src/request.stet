// Reads what the player typed.
import printf
import unicode
import ./park { Direction }
import ./regulars { Regular }
import ./world { Command }

pub type Request =
  | act(Command)
  | talk_to(Regular)
  | call_it(name: Text?)
  | yes
  | no
  | follow(name: Text)
  | break_habit(name: Text)
  | habits
  | pockets
  | notebook
  | map
  | help
  | quit
  | how_to_quit
  | nothing

fn is_separator(c: Char) -> Bool { c.is_space() or c is '.' | ',' | ';' | ':' | '!' | '?' | '"' }

pub fn parse(line: Str) -> Request {
  // Some letters only compose in lower case, and composing can make a semicolon.
  composed = unicode.nfc(unicode.lower(line))
  parse_words(unicode.split_where(composed, is_separator).filter(word => not word.is_empty()))
}

fn parse_words(words: [Str]) -> Request {
  // The story isn't saved, so leaving it takes a whole word.
  claim (result == :quit) == (words is ["quit"] | ["exit"])
  claim (result == :yes) == (words is ["yes"] | ["y"])

  // Talk goes to the first regular that it names, and no other line is addressed to anyone.
  spec is_talk = words is ["talk" | "speak" | "greet", ..]
  claim match result {
    :talk_to(regular) => is_talk and any at in 1..words.size {
      regulars.called(words[at]) == regular and names_nobody(words[1..at])
    }
    else => not is_talk or names_nobody(words[1..])
  }

  if parse_command(words) is some(command) { return :act(command) }
  if parse_talk(words) is some(talk) { return talk }

  match words {
    [] => :nothing
    ["call" | "name"] | ["call" | "name", "it" | "this" | "that"] => :call_it(name: none)
    ["call" | "name", "it" | "this" | "that", ..] => :call_it(name: phrase(words[2..]))
    ["call" | "name", ..] => :call_it(name: phrase(words[1..]))
    ["yes" | "y"] => :yes
    ["no"] => :no
    ["break", _, ..] => :break_habit(name: phrase(words[1..]))
    ["habits" | "do" | "break"] => :habits
    ["pockets" | "inventory" | "i"] => :pockets
    ["notebook" | "notes" | "journal"] => :notebook
    ["map"] => :map
    ["help"] => :help
    ["quit" | "exit"] => :quit
    ["q"] => :how_to_quit
    ["do", _, ..] => :follow(name: phrase(words[1..]))
    else => :follow(name: phrase(words))
  }
}

// `t` and `hello` are talk only by themselves. Unlike the three verbs they don't go on to a name,
// which leaves a line such as `hello Wilf` free to be a habit's.
fn parse_talk(words: [Str]) -> Request? {
  match words {
    ["talk" | "speak" | "greet" | "t" | "hello"] => :act(:talk)
    ["talk" | "speak" | "greet", ..] => :talk_to(try first_named(words[1..]))
    else => none
  }
}

fn first_named(words: [Str]) -> Regular? {
  for word in words {
    if regulars.called(word) is some(regular) { return regular }
  }

  none
}

spec fn names_nobody(words: [Str]) -> Bool {
  every word in words { regulars.called(word) is none }
}

// A habit's name can't be something that already has a meaning.
pub fn is_free_name(name: Str) -> Bool { parse(name) == :follow(name: name) }

// A name is printed back, so it mustn't be able to control the terminal.
fn phrase(words: [Str]) -> Text { printf.replace_control_chars(words.join(" ")) }

fn parse_command(words: [Str]) -> Command? {
  match words {
    ["look" | "l"] | ["look", "around"] | ["look", "at", ..] | ["examine" | "x", ..] => :look
    ["sit" | "wait" | "rest" | "z"] | ["sit", "down"] | ["sit", "on", ..] => :sit
    ["buy"] | ["buy", "bun"] | ["buy", "a", "bun"] => :buy
    ["eat"] | ["eat", "bun"] | ["eat", "the", "bun"] => :eat
    ["feed"] | ["feed", "ducks"] | ["feed", "the", "ducks"] => :feed
    ["take", ..] => :take
    ["give", ..] => :give
    ["work"] => :work
    ["sleep"] | ["go", "to", "bed" | "sleep"] => :sleep
    [way] | ["go" | "walk", way] => :go(try parse_direction(way))
    else => none
  }
}

fn parse_direction(word: Str) -> Direction? {
  Direction.all.first_where(direction => word == direction.name or word == direction.name[..1])
}

expect parse(each("n", "North", "  go  north. ", "walk n")) == :act(:go(:north))
expect parse(each("l", "look at the ducks", "x bench")) == :act(:look)
expect parse(each("take", "Take the letter", "take north")) == :act(:take)
expect parse(each("give", "give it to Mrs Pell", "give up")) == :act(:give)
expect parse(" ") == :nothing
expect parse(each("go", "do go", "\"Go\"")) == :follow(name: "go")
expect parse(each("talk", "speak", "greet", "t", "Hello!")) == :act(:talk)
expect is_free_name(each("t wilf", "hello wilf"))
expect parse(each("talk to Mr. Abbot", "greet the keeper")) == :talk_to(:abbot)
expect parse(each("Call it \"The  Usual\".", "name the usual")) == :call_it(name: "the usual")
expect parse(each("call", "call it", "name that")) == :call_it(name: none)
expect parse(each("yes", "y", " Y. ", "Yes!")) == :yes
expect parse("yes please") == :follow(name: "yes please")

test "each regular is called by name or by role, before or after any other" {
  ways_to_call: List<(Regular, Text, Text)> = [
    (:abbot, "Mr Abbot", "the park keeper"),
    (:wilf, "Wilf", "the boy"),
    (:okafor, "Okafor", "the nurse"),
    (:pell, "Mrs Pell", "the tea lady"),
    (:quill, "Miss Quill", "the gardener"),
    (:edie, "Edie", "the laundry girl"),
    (:sokol, "Mr Sokol", "the tailor"),
    (:finch, "Mr Finch", "the piano tuner"),
  ]

  opening = each("talk to", "speak with", "greet")
  for (regular, name, role) in ways_to_call {
    for (_, other_name, other_role) in ways_to_call {
      expect parse("{opening} {name} about {other_role}") == :talk_to(regular)
      expect parse("{opening} {role}, and not {other_name} today") == :talk_to(regular)
    }
  }
}
