fn verdict(request: Str) -> Text {
  (line, body) = request.cut('\n')
  _ = parse(line, (body else "").lines().map(each => "{each}")) catch rejection {
    return "{rejection.reason.name} {rejection.subject}"
  }

  "accepted"
}

test verdict {
  "ADD C1 crown a=1000000 b=-1000000" => "accepted"
  "ADD C1 crown a=1000001"            => "bad 1000001"
  "ADD C1 crown a=1.5"                => "bad 1.5"
  "ADD C1 crown a="                   => "bad a="
  "ADD C1 crown a"                    => "bad a"
  "ADD C1 crown a=1 a=1"              => "repeated a"
  "ADD C/1 crown"                     => "bad C/1"
  "ADD Cé crown"                      => "bad C??"
  "ADD C1"                            => "usage ADD"
  "REMEASURE C1"                      => "usage REMEASURE"
  "NEXT 100000000"                    => "accepted"
  "NEXT 100000001"                    => "bad 100000001"
  "NEXT 0"                            => "bad 0"
  "LOT pair 500 100000000"            => "accepted"
  "LOT pair 0"                        => "bad 0"
  "LOT pair 501"                      => "bad 501"
  "LOT pair 1 0"                      => "bad 0"
  "LOT pair 1 100000001"              => "bad 100000001"
  "LOT pair"                          => "usage LOT"
  "LOT pair 1 1 1"                    => "usage LOT"
  "REPLACE"                           => "usage REPLACE"
  "REPLACE K1 K2"                     => "usage REPLACE"
  "REPLACE K/1"                       => "bad K/1"
  "BUILD"                             => "usage BUILD"
  "BUILD a/b"                         => "bad a/b"
  "add C1 crown"                      => "unknown command"
}

test "a part has up to 16 measurements" {
  words = List.filled_by(17, i => "m{i}=0")
  expect verdict("ADD C1 crown {words[..16].join(" ")}") == "accepted"
  expect verdict("ADD C1 crown {words.join(" ")}") == "too_many measurements"
}

fn design_verdict(line: Str) -> Text { verdict("DESIGN d\nSLOT a crown\n{line}") }

test design_verdict {
  "TOLERANCE focus -5..5 a.t=3 a.r=-1000000" => "accepted"
  "\nTOLERANCE focus 7..7 a.t=0"             => "accepted"
  ""                                         => "too_few tolerances"
  "SLOT a flint"                             => "repeated a"
  "SLOT b"                                   => "usage SLOT"
  "TOLERANCE focus -5..5"                    => "usage TOLERANCE"
  "TOLERANCE focus 5..-5 a.t=3"              => "bad 5..-5"
  "TOLERANCE focus 5 a.t=3"                  => "bad 5"
  "TOLERANCE focus 0..1000000000000001 a.t=3" => "bad 0..1000000000000001"
  "TOLERANCE focus -5..5 b.t=3"              => "no_slot b"
  "TOLERANCE focus -5..5 a=3"                => "bad a"
  "TOLERANCE focus -5..5 a.t=1000001"        => "bad 1000001"
  "TOLERANCE focus -5..5 a.t=3 a.t=4"        => "repeated a.t"
  "TOLERANCE focus 0..1 a.t=3\nTOLERANCE focus 0..1 a.r=3" => "repeated focus"
  "ADD C1 crown"                             => "bad ADD"
}

fn sized_design_verdict(slot_count: Size, tolerance_count: Size, term_count: Size) -> Text {
  terms = List.filled_by(term_count, i => "s0.m{i}=1").join(" ")
  slots = List.filled_by(slot_count, i => "SLOT s{i} crown\n").join("")
  tolerances = List.filled_by(tolerance_count, i => "TOLERANCE t{i} 0..0 {terms}\n").join("")
  verdict("DESIGN d\n{slots}{tolerances}")
}

test sized_design_verdict {
  32, 16, 512 => "accepted"
  33, 1, 1    => "too_many slots"
  1, 17, 1    => "too_many tolerances"
  1, 1, 513   => "too_many terms"
  0, 1, 1     => "no_slot s0"
  0, 0, 0     => "too_few tolerances"
}

test "no request makes the parser panic" (words: List<Text>) { _ = verdict(words.join(" ")) }
