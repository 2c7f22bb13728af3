// A phrase with slots, such as "go to line {line:number}", and the ways in which words can fill it.
import unicode
import ./actions { Value }
import ./fragments { Fragment }
import ./names { Style }
import ./numbers
import ./wording { Token }

// These keep down the number of ways to divide a transcript among the slots.
const max_slots = 4
const max_slot_words = 12

type Part = word(Text) | slot(label: Text, kind: Kind)

// A text slot takes the rest of the transcript as it was written. The others take a few words.
type Kind = text | words(Wanted)
type Wanted = name | number | new_name(Style)

pub type Pattern { parts: List<Part> }
  claim has_no_repeated_label(@parts)

spec fn has_label(parts: [Part], label: Str) -> Bool {
  any part in parts { part is :slot(each, _) and each == label }
}

spec fn has_no_repeated_label(parts: [Part]) -> Bool {
  every at, part in parts {
    if part is :slot(label, _) { not has_label(parts[at + 1..], label) }
  }
}

pub table Problem | explanation: Literal {
  empty           | "has no words"
  bad_slot        | "has a slot that isn't a label and a known kind"
  repeated_label  | "uses a label twice"
  too_many_slots  | "has more than four slots"
  text_not_last   | "goes on after a text slot"
}

pub fn compile(phrase: Str) -> Pattern fails Problem {
  var parts = List<Part>(), labels = Set<Text>()
  for written in unicode.words(phrase) {
    invariant every part in parts {
      if part is :slot(label, _) { labels.has(label) }
    }

    if parts.last() is some(:slot(_, :text)) { fail Problem.text_not_last }
    if not has_slot(written) {
      for plain in wording.asked_for_by(written) { parts.push(:word(plain)) }
      continue
    }

    (label, kind) = read_slot(written) else fail Problem.bad_slot
    if not labels.add(label) { fail Problem.repeated_label }
    parts.push(:slot(label, kind))
  }

  if parts.is_empty() { fail Problem.empty }
  if labels.size > max_slots { fail Problem.too_many_slots }
  Pattern { parts }
}

// Whether a phrase, or a word of it, has something that's meant as a slot, even a bad one.
pub fn has_slot(written: Str) -> Bool { written.has('{') or written.has('}') }

fn read_slot(written: Str) -> (Text, Kind)? {
  (label, kind_name) = (try (try written.strip_prefix("\{")).strip_suffix("}")).cut(':')
  if label.is_empty() { return none }
  kind: Kind = match try kind_name {
    "name" => :words(:name)
    "number" => :words(:number)
    "text" => :text
    style => :words(:new_name(try Style.from_name(style)))
  }

  (label, kind)
}

pub fn Pattern.takes_dictation(self) -> Bool { @parts.last() is some(:slot(_, :text)) }

pub fn Pattern.asks_for(self, token: Token) -> Bool {
  @parts.any(part => part is :word(plain) and token.matches(plain))
}

// The most words that can fit it, apart from marks and dictation.
pub fn Pattern.max_words(self) -> Int {
  @parts.sum(part => if part is :word(_) { 1 } else { max_slot_words })
}

// A spoken name has no value until the editor says which names are in scope, and "that" has none
// until it reports the subject of the command before.
pub type Content = value(Value) | spoken_name(List<Text>) | that
pub data Slot { label: Text, content: Content }

// A label is the name of an argument, so one that's repeated would overwrite a value.
pub spec fn are_labeled_apart(slots: [Slot]) -> Bool {
  every later in 0..slots.size {
    every earlier in 0..later { slots[earlier].label != slots[later].label }
  }
}

// One way to divide some words among a pattern's slots. It's refused if a new name is only "that".
// That's no command, but the grammar still cuts a transcript after it.
pub type Way = filled(List<Slot>) | refused

// Returns each way in which all of the words fit the pattern. A mark is passed over, unless the
// pattern has it or it's in a text slot.
pub fn Pattern.fit(self, tokens: [Token]) -> List<Way> {
  claim every way in result {
    if way is :filled(slots) { are_labeled_apart(slots) }
  }

  fit_parts(@parts, tokens)
}

// allow(deep-input): it goes one level deep for each part of a phrase in the grammar.
fn fit_parts(parts: [Part], tokens: [Token]) -> List<Way> {
  proved require has_no_repeated_label(parts)
  claim terminates
  claim every way in result {
    if way is :filled(slots) {
      are_labeled_apart(slots) and every slot in slots { has_label(parts, slot.label) }
    }
  }

  part = parts.first()
    else return if tokens.any(token => token.is_word()) { [] } else { [:filled([])] }
  if tokens.is_empty() { return [] }
  match part {
    :word(plain) => {
      at = find_next(plain, tokens) else return []
      fit_parts(parts[1..], tokens[at + 1..])
    }
    :slot(label, :text) => {
      text = wording.as_dictated(tokens)
      if text.is_empty() { [] } else { [:filled([Slot { label, content: :value(:text(text)) }])] }
    }
    :slot(label, :words(wanted)) => {
      var ways = List<Way>(), taken = List<Word>()
      for at, token in tokens {
        :word(plain) = token.kind else continue
        if taken.size == max_slot_words { break }
        taken.push(Word { written: token.written, plain })
        filling = fill(wanted, taken) else continue
        endings = fit_parts(parts[1..], tokens[at + 1..])
        if endings.is_empty() { continue }
        if name_meets_slot(parts) and splits_number(tokens, at + 1) { continue }
        for ending in endings { ways.push(join(label, filling, ending)) }
      }

      ways
    }
  }
}

// Puts a slot in front of one way to fill the rest.
fn join(label: Str, filling: Filling, ending: Way) -> Way {
  :accepted(content) = filling else return :refused
  :filled(rest) = ending else return :refused
  var slots: List<Slot> = [Slot { label, content }]
  slots.extend(rest)
  :filled(slots)
}

fn name_meets_slot(parts: [Part]) -> Bool {
  parts is [:slot(_, left), :slot(_, right), ..]
    and (left is :words(:name) or right is :words(:name))
}

// Whether a slot that took `size` of the tokens would end partway through a spoken number.
fn splits_number(tokens: [Token], size: Size) -> Bool {
  var said = List<Fragment>()
  for token in tokens[..size] { add_fragments(edit said, token) }
  end = said.size
  for token in tokens[size..] {
    if said.size - end >= numbers.max_number_words { break }
    add_fragments(edit said, token)
  }

  numbers.continues_at(said, end)
}

fn add_fragments(edit said: List<Fragment>, token: Token) {
  if token.kind is :word(plain) { fragments.add_word(edit said, plain) }
}

// Returns where `plain` is in the tokens, if only marks come before it.
pub fn find_next(plain: Str, tokens: [Token]) -> Size? {
  at = try tokens.find_where(token => token.is_word() or token.matches(plain))
  if tokens[at].matches(plain) { at } else { none }
}

// A new name is made from its words as they were written, since it needs their capitals.
data Word { written: Str, plain: Str }

type Filling = accepted(Content) | refused

// Returns none if the words aren't what the slot wants.
fn fill(wanted: Wanted, words: [Word]) -> Filling? {
  match wanted {
    :name => {
      plain = words.map(word => word.plain)
      :accepted(
        if wording.is_that(plain) { :that } else { :spoken_name(plain.map(word => copy word)) }
      )
    }
    :number =>
      :accepted(:value(:number(try numbers.parse_with_commas(words.map(word => word.plain)))))
    :new_name(style) => {
      written = words.map(word => word.written)
      if wording.is_that(written) { return :refused }
      :accepted(:value(:text(try names.coin(written, style))))
    }
  }
}
