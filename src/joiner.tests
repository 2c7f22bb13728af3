fn size_of(phrase: Str, said: Str) -> Size? { compile(phrase).size_at_start(wording.tokens(said)) }

expect size_of("and then", "And then, save") == 2
expect size_of("And then,", "and … “then” , save") == 4
expect size_of("and then", each("", "and", "and save then", ", and then", "so and then")) is none
expect size_of(";", "; save") == 1 and size_of(";", ", save") is none
