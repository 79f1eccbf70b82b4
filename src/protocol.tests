fn verdict(request: Str) -> Text {
  _ = parse(request) catch rejection { return "{rejection.reason.name} {rejection.subject}" }
  "accepted"
}

test verdict {
  "ADD C1 crown a=1000000 b=-1000000" => "accepted"
  "ADD C1 crown a=1000001"            => "bad 1000001"
  "ADD C1 crown a=1.5"                => "bad 1.5"
  "ADD C1 crown a="                   => "bad a="
  "ADD C1 crown a"                    => "bad a"
  "ADD C1 crown a=1 a=1"              => "repeated a"
  "ADD C/1 crown"                     => "bad C/1"
  "ADD Cé crown"                      => "bad C??"
  "ADD C1"                            => "usage ADD"
  "REMEASURE C1"                      => "usage REMEASURE"
  "add C1 crown"                      => "unknown command"
}

test "a part has up to 16 measurements" {
  words = List.filled_by(17, i => "m{i}=0")
  expect verdict("ADD C1 crown {words[..16].join(" ")}") == "accepted"
  expect verdict("ADD C1 crown {words.join(" ")}") == "too_many measurements"
}

test "no request makes the parser panic" (words: List<Text>) { _ = verdict(words.join(" ")) }
