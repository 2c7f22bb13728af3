import ./sample { hear }

expect hear([("Scratch that!", 0.9)]) is :scratch(false)
expect hear([("scratch the", 0.9), ("scratch that", 0.1)]) is :scratch(true)
expect hear([("scratch that one", 0.9)]) is :not_understood
expect hear([("type scratch that", 0.9)]) is :command(_)

test "scratch that wins unless a command is clearly likelier" {
  expect hear([("delete hat", 0.5), ("scratch that", 0.45)]) is :scratch(true)
  expect hear([("delete hat", 0.5), ("scratch that", 0.44)])
      is :command([Sifted { parses: [parse], .. }])
    and not parse.is_guess()
}

test "a command that's no likelier than scratch that is a guess" {
  heard = hear([("delete hat", 0.4), ("delete cat", 0.3), ("scratch that", 0.3)])
  expect heard is :command([Sifted { parses: [hat, cat], .. }])
    and not hat.is_guess()
    and cat.is_guess()
}

test "a built-in phrase competes with a chain's likeliest understood transcript" {
  expect hear([("save then undo", 0.5), ("scratch that", 0.45)]) is :scratch(true)
  expect hear([("save then undo", 0.5), ("scratch that", 0.44)]) is :command([_, _])
  expect hear([("save then undo", 0.45), ("choose one", 0.5)]) is :unclear
  expect hear([("save then under", 0.6), ("scratch that", 0.45)]) is :scratch(false)
  expect hear([("save then under", 0.6), ("save then undo", 0.5), ("scratch that", 0.45)])
    is :scratch(true)
}

expect hear([("Choose three.", 0.9)]) is :choose(3)
expect hear([("choose none", 0.9)]) is :choose(0)
expect hear([("choose 1,000", 0.9)]) is :not_understood
expect hear([("choose to", 0.5), ("choose 2", 0.5)]) is :choose(2)
expect hear([("choose one", 0.6), ("choose none", 0.4)]) is :choose(1)

test "an option isn't chosen on a toss-up or a long shot" {
  expect hear([("choose one", 0.52), ("choose none", 0.48)]) is :unclear
  expect hear([("choose one", 0.52), ("line one", 0.48)]) is :unclear
  expect hear([("choose one", 0.48), ("line one", 0.52)]) is :unclear
  expect hear([("shoes on", 0.9), ("choose one", 0.1)]) is :unclear
  expect hear([("choose one", 0.52), ("scratch that", 0.48)]) is :scratch(false)
}

test "a faint built-in phrase is never carried out, and never stops a command" {
  said = each("scratch that", "choose one")
  expect hear([(said, 0.19), ("good morning", 0.3)], floor: 0.2) is :too_faint
  expect hear([(said, 0.19), ("delete hat", 0.2)], floor: 0.2)
      is :command([Sifted { parses: [parse], .. }])
    and parse.is_guess()
}

test "a faint transcript is still a rival to a built-in phrase" {
  rival = each("choose two", "scratch that", "line one")
  expect hear([(rival, 0.19), ("choose one", 0.24)], floor: 0.2) is :unclear
  expect hear([(rival, 0.19), ("choose one", 0.241)], floor: 0.2) is :choose(1)
  expect hear([("choose won", 0.19), ("choose one", 0.2)], floor: 0.2) is :choose(1)
  expect hear([(rival, 0.19), ("scratch that", 0.2)], floor: 0.2) == :scratch(rival == "line one")
}

const built_in_phrases: List<Text> = [
  "scratch that", "Scratch that.", "choose two", "Choose 3", "choose none", "choose for",
]

test "no phrase in the grammar changes what a built-in one means, or how it competes" {
  said = each(built_in_phrases)
  phrase = each(
    said,
    `choose {what:name}`,
    `choose {option:number}`,
    `scratch {words:text}`,
    `{verb:camel} that`,
  )
  extra = sample.command("extra", phrase, destructive: true)
  for rival in built_in_phrases + ["save", "good morning"] {
    for confidence in [0.0, 0.39, 0.4, 0.45, 0.46, 0.9] {
      transcripts: List<(Str, F64)> = [(said, 0.4), (rival, confidence)]
      expect hear(transcripts, [extra]) == hear(transcripts)
    }
  }
}

test "a catch-all phrase takes the other transcripts, and never a built-in one" {
  (said, phrase) = (each(built_in_phrases), each(`{words:text}`, `{name:name}`, `{name:snake}`))
  catch_all = sample.command("extra", phrase, destructive: true)
  expect hear([(said, 0.9)], [catch_all]) == hear([(said, 0.9)])
  expect hear([(said, 0.5), ("shoes too", 0.48)], [catch_all]) is :unclear | :scratch(true)
  expect hear([(said, 0.5), ("shoes too", 0.9)], [catch_all])
    == hear([("", 0.0), ("shoes too", 0.9)], [catch_all])
  expect hear([("{said} again", 0.9)], [catch_all]) is :command([Sifted { parses: [_], .. }])
}
