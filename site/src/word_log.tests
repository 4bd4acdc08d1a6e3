test "a log agrees with a plain list, across its pages" {
  var log = WordLog(), plain = List<Word>()
  for i in 0..2 * page_size + 3 {
    expect log.list() == plain and log.size() == plain.size
    log.push("{i}".bytes)
    plain.push("{i}".bytes)
  }
}
