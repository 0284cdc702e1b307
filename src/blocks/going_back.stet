// The two steps of `go_back`: checking each row of the snapshot's places, and copying their bytes.
part of shaderblocks

fn Blocks.check_row(self, frequency: Frequency, snapshot: Blocks) fails GoBackError {
  claim never panics
  claim succeeds == @has_row_for(frequency, snapshot)

  (ours, theirs) = (@rows[Int(frequency)], snapshot.rows[Int(frequency)])
  if theirs.spacing != ours.spacing {
    fail :different_spacing(frequency, theirs.spacing, ours.spacing)
  }

  if theirs.room > ours.room { fail :more_room(frequency, theirs.room, ours.room) }
  if ours.find_counted_as_removed(theirs) is some(occupant) {
    fail :removed_id(frequency, occupant.place * theirs.spacing)
  }
}

// Copies the places that are in use in `row`. One that's the same already is left untouched, so
// that the next draw needn't look at it.
fn copy_places(edit buffer: Buffer, source: [u8], row: Places) {
  proved require source.size == row.room * row.spacing, source.size <= buffer.bytes().size
  claim never panics
  claim has_bytes_copied_from(buffer.bytes(), source, row, (old buffer).bytes())
  claim buffer.on_device() == (old buffer).on_device()
  claim buffer.upload_cost() == (old buffer).upload_cost()

  for place in 0..row.end() {
    // The earlier places that are in use have been copied, and no other byte has changed.
    invariant buffer.bytes().size == (old buffer).bytes().size
      and every at in 0..buffer.bytes().size {
        is_copied = at < place * row.spacing and row.is_in_use_at(at)
        buffer.bytes()[at] == if is_copied { source[at] } else { (old buffer).bytes()[at] }
      }

    proof mul_monotonic(place + 1, row.room, row.spacing)
    start = place * row.spacing
    end = start + row.spacing
    if not row.is_free(place) and buffer.bytes()[start..end] != source[start..end] {
      buffer.edit_bytes(start, end, (edit bytes) => bytes.copy_from(source[start..end]))
    }
  }
}
