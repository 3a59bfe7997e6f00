// Estimates the bytes of memory that a survey takes. Each estimate errs on the high side.
import ./conversion
import ./survey { Survey }

const row_bytes = 24
const page_bytes = 4096

// A well's name, handle, envelope and index entries.
const well_bytes = 1024

// A path takes the most while it's being built or cut at `from`, when it's in three lists at once.
const chord_bytes = 320

// A check or a LIST takes this much for each well, in its lists of them.
const listed_bytes = 400

pub fn of_well(survey: Survey) -> Size { well_bytes + allocated(survey.rows.size * row_bytes) }

pub fn of_path(survey: Survey) -> Size { conversion.most_chords(survey) * chord_bytes }

pub fn of_listing(well_count: Size) -> Size { well_count * listed_bytes }

// The runtime rounds a list up to one of four sizes in each doubling, and adds a page to a large
// one.
fn allocated(bytes: Size) -> Size {
  rounded = bytes.round_up(1 << (bytes.bit_width() - 3))
  if rounded > 8 * page_bytes { rounded + page_bytes } else { rounded }
}
