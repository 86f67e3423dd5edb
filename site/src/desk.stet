// The workbook that's open, and the graph that follows from it.
import storage
import ./drift
import ./paste { read_links }
import ./workbook { Workbook, pair_of }

pub const sample: Str = embed "sample.txt"

live saved = storage.slot("workbook", Workbook(sample))

pub live book = @saved.value

// The text is a value of its own, so that a lock or a cut doesn't have it read all over again.
live text = @book.text
pub live pasted = read_links(@text).graph
pub live ties = drift.ties(@pasted)
pub live graph = @book.apply_to(@pasted)

pub fn name_of(page: Int) -> Text { @pasted.pages[page].name }

pub fn link_name(id: Int) -> Text { pair_of(@pasted, id).label() }
