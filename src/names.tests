expect coin(["user", "count"], :camel) == "userCount"
expect coin(["user", "count"], :pascal) == "UserCount"
expect coin(["user's", "read-only", "2"], :snake) == "users_read_only_2"
expect coin(["max", "élan"], :constant) == "MAX_ÉLAN"
expect coin(["+"], :camel) is none

expect letters("__User_count2") == "usercount2"
expect split("parseHTTPHeader2") == ["parse", "HTTP", "Header", "2"]
expect split("_MAX_SIZE") == ["MAX", "SIZE"]
expect split("$").is_empty()

test "a typographic mark counts as its plain form does" {
  (typographic, plain) =
    each(("‘’", "'"), ("“”„«»", "\""), ("‐‑–—", "-"), ("…", "..."), ("（）", "("))
  for mark in typographic.chars {
    for place in ["_user count", "user_s count", "user _ count", "user count_", "_"] {
      (fancy, simple) = (place.replace("_", "{mark}"), place.replace("_", plain))
      expect letters(fancy) == letters(simple) and split(fancy) == split(simple)
      expect Style.all.all(style => coin([fancy], style) == coin([simple], style))
    }
  }
}

test "the quick test misses no word of a name" (start: Text) {
  name = start + each("", "HTTPServer", "2nd_MAX_size")
  for word in split(name) { expect may_have_word(name, rest => rest.starts_with(word)) }
}

expect not may_have_word("content", rest => rest.starts_with("ten"))
