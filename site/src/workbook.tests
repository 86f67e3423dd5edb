import ./helpers { states }

const chain = "A > B > C"

fn chain_link(id: Int) -> Pair { pair_of(read_links(chain).graph, id) }

test "a cut that has a locked link in it cuts nothing" {
  var book = Workbook(chain)
  book.lock(chain_link(1))
  book.cut_links([chain_link(0), chain_link(1)])
  expect states(book) == [:open, :locked]
  book.unlock(chain_link(1))
  book.cut_links([chain_link(0), chain_link(1)])
  expect states(book) == [:cut, :cut]
}

test "a cut link can be locked only once it's restored" {
  var book = Workbook(chain)
  book.cut_links([chain_link(0)])
  book.lock(chain_link(0))
  expect states(book) == [:cut, :open]
  book.restore(chain_link(0))
  book.lock(chain_link(0))
  expect states(book) == [:locked, :open]
}

test "marking a membership twice marks it once" {
  var book = Workbook(chain)
  for _ in 0..2 { book.mark_wrong([chain_link(0)]) }
  expect book.wrong.size == 1
  book.unmark([chain_link(0)])
  expect book.wrong.is_empty()
}

test "several memberships are marked or unmarked at once, and the rest keep their order" {
  (first, second) = (chain_link(0), chain_link(1))
  third = first.for_namesake()
  var book = Workbook(chain)
  book.mark_wrong([second])
  book.mark_wrong([third, second, first, third])
  expect book.wrong == [second, third, first]
  book.unmark([third])
  expect book.wrong == [second, first]
  book.unmark([first, third, second])
  expect book.wrong.is_empty()
}

test "a workbook reads back as it was saved" (book: Workbook) {
  expect json.try_decode<Workbook>(json.encode(book)) == some(book)
}

test "a saved workbook that has a link both locked and cut is refused" {
  link = json.encode(chain_link(0))
  saved = "\{\"text\":\"\",\"wrong\":[],\"locked\":[{link}],\"cut\":[CUT]}"
  expect json.try_decode<Workbook>(saved.replace("CUT", "")) is not none
  expect json.try_decode<Workbook>(saved.replace("CUT", link)) is none
  expect load(saved.replace("CUT", link)) is none
}
