// Why scores can be ranked.
part of advice

proof fn beats_in_turn(a: Score, b: Score, c: Score) {
  claim if a.beats(b) and b.beats(c) { a.beats(c) }
}

proof fn beats_the_unbeaten(a: Score, b: Score, c: Score) {
  claim if a.beats(b) and not c.beats(b) { a.beats(c) }
}
