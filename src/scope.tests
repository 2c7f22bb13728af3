fn lookup(said: Str, in_scope: List<Text>) -> Matches { Scope(in_scope).find(said.words().list()) }

fn exact(found: List<Text>) -> Matches { Matches { names: found, is_exact: true } }

fn close(found: List<Text>) -> Matches { Matches { names: found, is_exact: false } }

test "words match a name in any style, however they were spaced" {
  styles: List<Text> = ["userCount", "user_count", "USER_COUNT", "_UserCount", "user-count"]
  expect lookup(each("user count", "usercount", "use r count"), styles) == exact(styles)
}

expect lookup("utf eight", ["utf8", "utf16"]) == exact(["utf8"])
expect lookup("größe", ["Größe"]) == exact(["Größe"])
expect lookup("café", ["cafe\u{301}"]) == exact(["cafe\u{301}"])

test "an exact match hides the close ones" {
  expect lookup("count", ["userCount", "counts", "count"]) == exact(["count"])
}

test "whole words of a name are close, and part of a word isn't" {
  expect lookup("count", ["userCount", "account", "count_rows"])
    == close(["userCount", "count_rows"])
  expect lookup("http header", ["parseHTTPHeader2"]) == close(["parseHTTPHeader2"])
}

test "one wrong letter is close, except in a short word" {
  expect lookup("user counts", ["userCount", "userMounts", "userMount"])
    == close(["userCount", "userMounts"])
  expect lookup("cafe", ["café"]) == close(["café"])
  expect lookup("cat", ["hat"]) == close([])
}

test "a name that's listed twice is one match, and doesn't crowd out another" {
  expect lookup("a", ["a", "a", "a", "a", "a", "a", "A"]) == exact(["a", "A"])
}

expect lookup("x", ["x1", "x2", "x3", "x4", "x5", "x6"]).names.size == 5
expect lookup("+", ["_", ""]).names.is_empty()

test "any words can be looked up among any names" (said: Text, in_scope: List<Text>) {
  expect lookup(said, in_scope).names.all(name => in_scope.has(name))
}
