// Rules about several calls, and about a device that takes the uploads. Each is a function that
// makes the real calls. This file is only here for its proofs, and users can't import it.
import ./shaderblocks { Blocks, Frequency, ranges_in }
import ./src/block { Block }
import ./src/change { are_right_uploads, is_copied, no_change_is_no_upload, uploads_suffice }
import ./src/ranges { Range }

// `memory` is the device's buffer for one block. Wherever `blocks` relies on what that holds, it's
// right.
pub spec fn is_in_step(blocks: Blocks, frequency: Frequency, memory: [u8]) -> Bool {
  memory.size == blocks.bytes(frequency).size
    and (blocks.on_device(frequency) is none or blocks.on_device(frequency) == some(memory))
}

pub data DeviceBusy {}

// The upload that fails, counting from 0 in its draw, and what it leaves in its buffer.
pub data Fault { upload: Int, junk: List<u8> }

// After `draw_with`, the device has exactly the current bytes, and got them by the right uploads.
// One that fails misleads no later draw. This returns the ranges that one block's buffer was sent.
pub inline fn draw_to(
  edit blocks: Blocks,
  frequency: Frequency,
  edit memory: [u8],
  fault: Fault?,
) -> List<Range> fails DeviceBusy {
  proved require is_in_step(blocks, frequency, memory)
  claim is_in_step(blocks, frequency, memory)
  claim blocks.bytes(frequency) == (old blocks).bytes(frequency)
  claim if fault is none { succeeds }
  claim if succeeds { memory == blocks.bytes(frequency) }
  claim if succeeds {
    are_right_uploads(result, (old blocks).on_device(frequency), memory, blocks.upload_cost())
  }

  claim if succeeds { blocks.on_device(frequency) == some(memory) }
  claim if succeeds and (old blocks).on_device(frequency) == some((old blocks).bytes(frequency)) {
    result.is_empty()
  }

  var made = List<Range>(), count = 0
  spec before = memory
  blocks.draw_with((upload, bytes) => {
    invariant blocks.block(frequency).history == (old blocks).block(frequency).history + made
    invariant is_copied(made, (old blocks).bytes(frequency), before, memory)

    if fault is some(Fault { upload: failing, junk }) and failing == count {
      if upload.frequency == frequency and junk.size == memory.size { memory.copy_from(junk) }
      fail DeviceBusy {}
    }

    count += 1
    if upload.frequency == frequency {
      end = upload.offset + upload.size
      memory[upload.offset..end].copy_from(bytes)
      made.push(Range { start: upload.offset, end })
    }
  }) catch busy {
    proof settles(blocks.block(frequency), (old blocks).block(frequency), made, before, memory)
    fail busy
  }

  proof settles(blocks.block(frequency), (old blocks).block(frequency), made, before, memory)
  proof if (old blocks).on_device(frequency) == some(memory) {
    no_change_is_no_upload(made, memory, blocks.upload_cost())
  }

  made
}

// What the copies did to the buffer, in each state that a draw can leave its block in.
proof fn settles(block: Block, was: Block, made: [Range], before: [u8], after: [u8]) {
  require was.on_device() is none or was.on_device() == some(before)
  require block.on_device() is none
    or (block.history == was.history + made and is_copied(made, was.bytes(), before, after))
  claim if block.is_drawn_from(was) {
    after == was.bytes() and are_right_uploads(made, was.on_device(), after, was.upload_cost())
  }

  claim if identical(block, was) { block.on_device() is none or after == before }

  if block.is_drawn_from(was) {
    prove block.history[was.history.size..] == made
    uploads_suffice(made, was.on_device(), was.bytes(), was.upload_cost(), before, after)
  }
}

// The same goes for a device that takes the list from `draw`, and copies from `bytes`.
pub fn draw_listed_to(edit blocks: Blocks, frequency: Frequency, edit memory: [u8]) {
  proved require is_in_step(blocks, frequency, memory)
  claim is_in_step(blocks, frequency, memory)
  claim memory == blocks.bytes(frequency) and memory == (old blocks).bytes(frequency)

  uploads = blocks.draw()
  wanted = blocks.bytes(frequency)
  for done, upload in uploads {
    invariant is_copied(ranges_in(uploads[..done], frequency), wanted, old memory, memory)

    end = upload.offset + upload.size
    if upload.frequency == frequency {
      memory[upload.offset..end].copy_from(wanted[upload.offset..end])
    }
  }

  proof uploads_suffice(
    ranges_in(uploads, frequency),
    (old blocks).on_device(frequency),
    wanted,
    blocks.upload_cost(),
    old memory,
    memory,
  )
}
