// Shares out the rows between the title and the bottom line. The cabinet and the notes get theirs
// first, and the stage, which has the parade or a card, grows with what's left.
import /src/evolution { max_species }
import ./cabinet
import ./card

// The title and the bottom line take one each.
const outer_rows = 2

// From this height of screen, the table's species are on every other row.
const roomy_screen_rows = 38

// A false family's members, their nearest ancestor and its lookalikes take one each.
const min_note_rows = 3

// In fewer rows than this, a beetle's forms are too small to make out, so there's no stage.
const min_stage_rows = 5

// The notes grow with the screen too. This share is the split at 80 by 24, of seven rows to three.
const max_stage_percent = 70

// A portrait is 3.5 columns wide for each of its rows, so this keeps three or so beetles in view.
const columns_per_stage_row = 12

pub type FloorPlan {
  // This is 0 if there's no stage.
  pub readonly stage_rows: Size,
  // How many rows apart the table's species are.
  pub readonly pitch: Size,
  // What's left for the notes, which is less than 0 if even the cabinet doesn't fit.
  note_rows: Int,
  // The rows that the table keeps for more species than are alive.
  spare_rows: Size,
}

pub fn FloorPlan.new(columns: Size, rows: Size, species_count: Size) -> FloorPlan {
  require species_count <= max_species

  // README.md gives these heights. The cabinet's 12 rows, the notes' 3 and the outer 2 make 17, so
  // 22 leaves the stage 5, and 24 leaves it 7.
  claim (result.stage_rows > 0) == (rows + outer_rows >= 22)
  claim (result.stage_rows >= card.whole_rows) == (rows + outer_rows >= 24)

  pitch = if rows + outer_rows >= roomy_screen_rows { 2 } else { 1 }
  free_rows = rows - cabinet.height(pitch)
  stage_rows = stage_share(columns, free_rows)
  spare_rows = (max_species - species_count) * pitch
  FloorPlan { stage_rows, pitch, note_rows: free_rows - stage_rows, spare_rows }
}

fn stage_share(columns: Size, free_rows: Int) -> Size {
  by_height = min(free_rows - min_note_rows, free_rows * max_stage_percent / 100)
  by_width = max(columns / columns_per_stage_row, card.whole_rows)
  share = min(by_height, by_width)
  if share >= min_stage_rows { share } else { 0 }
}

// An inquest that's short of room may borrow the rows that the table isn't using.
pub fn FloorPlan.room_for_inquest(self) -> Int { @note_rows + @spare_rows }

// Returns the rows that the cabinet keeps, above an inquest of this many.
pub fn FloorPlan.cabinet_rows(self, inquest_rows: Size) -> Size {
  borrowed = (inquest_rows - @note_rows).clamp(0, @spare_rows)
  cabinet.height(@pitch) - borrowed
}
