// Estimates the memory that things take. Those for wells and requests err on the high side.
import ./conversion
import ./survey { Survey }

const row_bytes = 24
const page_bytes = 4096

// A well's name, handle, envelope and index entries.
const well_bytes = 1024

// A chord of a finished path is one capsule, and its part of a section's envelope.
const chord_bytes = 80

// While a path is being built or cut at `from`, it's in three lists at once, which have spare
// capacity too.
const peak_chord_bytes = 4 * chord_bytes

// A cache's entry apart from its lists, and one of a profile's scores.
pub const entry_bytes = 512
const score_bytes = 8

// A check or a LIST takes this much for each well, in its lists of them.
const listed_bytes = 400

pub fn of_well(survey: Survey) -> Size { well_bytes + allocated(survey.rows.size * row_bytes) }

pub fn of_path(survey: Survey) -> Size { conversion.most_chords(survey) * peak_chord_bytes }

pub fn of_listing(well_count: Size) -> Size { well_count * listed_bytes }

// A path counts again for each entry that shares it. A conversion's stations and the lists' spare
// capacity are left out, which budget.stet allows for.
pub fn of_entry(chord_count: Int, score_count: Int = 0) -> Int {
  entry_bytes + chord_count * chord_bytes + score_count * score_bytes
}

// The runtime rounds a list up to one of four sizes in each doubling, and adds a page to a large
// one.
fn allocated(bytes: Size) -> Size {
  rounded = bytes.round_up(1 << (bytes.bit_width() - 3))
  if rounded > 8 * page_bytes { rounded + page_bytes } else { rounded }
}
