// Rules about several calls, and about a device that takes the uploads. Each is a function that
// makes the real calls. This module is only here for its proofs, and users can't import it.
//
// It has a part for each subject, and README.md names the proof of each of its rules. A rule about
// one call is a claim on that call.

part proved/calls       // Any call, as data, for the other parts to make.
part proved/drawing     // The device ends up with the current bytes.
part proved/setting     // A set changes nothing else, and the same value isn't uploaded again.
part proved/handles     // A handle keeps its meaning in another layout.
part proved/places      // Materials and objects don't disturb each other.
part proved/ids         // Ids are never mixed up, and never come back once they're removed.
part proved/going_back  // The device gets a snapshot's values.

import ./shaderblocks {
  Blocks, Frequency, Full, GoBackError, Id, IdError, Kind, Layout, Parameter, RoomError, SetError,
  Upload, ranges_in, words_in,
}
import ./src/buffer { Buffer }
import ./src/change { are_right_uploads, is_copied, no_change_is_no_upload, uploads_suffice }
import ./src/layout { item_for, numbers_are_apart }
import ./src/offset_lemmas { numbers_are_in_items }
import ./src/offsets { holds_word, numbers_in, padded_offset, reach, start_of }
import ./src/places { Occupant, Places }
import ./src/ranges { Range }
import ./src/stamps { Author }
