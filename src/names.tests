expect coin(["user", "count"], :camel) == "userCount"
expect coin(["user", "count"], :pascal) == "UserCount"
expect coin(["user's", "read-only", "2"], :snake) == "users_read_only_2"
expect coin(["max", "élan"], :constant) == "MAX_ÉLAN"
expect coin(["+"], :camel) is none

expect letters("__User_count2") == "usercount2"
expect split("parseHTTPHeader2") == ["parse", "HTTP", "Header", "2"]
expect split("_MAX_SIZE") == ["MAX", "SIZE"]
expect split("$").is_empty()
