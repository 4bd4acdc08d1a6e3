// A list of words that's cheap to copy however long it grows, since copies share its full pages.
// Every move copies a dive, and opening a kept one makes all of its moves again.
import ./words { Word }

pub const page_size = 100

pub type WordLog {
  pub readonly pages: Frozen<List<List<Word>>>,
  pub readonly rest: List<Word> = [],
}
  claim @rest.size < page_size
    and @pages.value.flat_map(page => page).size == @pages.value.size * page_size

pub fn WordLog.new() -> WordLog { WordLog { pages: Frozen.of([]) } }

pub fn WordLog.list(self) -> List<Word> { @pages.value.flat_map(page => page) + @rest }

pub fn WordLog.size(self) -> Int {
  claim result == @list().size

  @pages.value.size * page_size + @rest.size
}

pub fn WordLog.push(edit self, take word: Word) {
  claim @list() == old @list() + [word]

  @rest.push(word)
  if @rest.size == page_size {
    @pages = Frozen.of(copy @pages.value + [replace(edit @rest, [])])
  }
}
