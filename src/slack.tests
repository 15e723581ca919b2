fn limit_of(text: Str, path: Int) -> Int? { (try Slack.read(text)).limit(path) }

test limit_of {
  "10%", 1999                          => 2198
  "0%", 1999                           => 1999
  "250", 1000                          => 1250
  "1152921504606846976", 0             => max_time
  "1152921504606846977", 0             => none
  "9223372036854775807%", 2 * max_time => none
  "", 1                                => none
  "%", 1                               => none
  "5%%", 1                             => none
  "-1", 1                              => none
  "2.5%", 1                            => none
}
