fn is_shelved_for(replaced: Str, next: Str) -> Bool {
  needs_shelving(Written.of(replaced), Written.of(next))
}

// The empty text is the chord that has no bowls.
test is_shelved_for {
  "", "0.15.0.0.1"                           => false
  "0.15.0.0.1", ""                           => true
  "0.15.0.0.1", "0.15.0.0.1~p0000H._1000"    => false
  "0.15.0.0.1~p0000H._1000", "~p0000H._1000" => true
  "0.15.0.0.1~p0000H._1000", "0.15.0.0.1"    => true
  "~p0000H._1000", ""                        => true
  "~p0000H._1000", "~m0000H._1000"           => true
  "~p0000H._1000", "0.15.0.0.1~p0000H._1000" => false
  "~a loop that a later version wrote", ""   => true
}
