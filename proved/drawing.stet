// After a draw's uploads, the device has exactly the current bytes. `matches_after` is the main
// rule, and the two after it are about a single draw.
part of proved

pub type Step =
  | call(Call)
  | draw_with(Fault?)
  | draw
  | lose_memory(u8)  // The device's buffer is filled with this byte, and `forget_device` is called.
  | save
  | restore  // The blocks are replaced with the last snapshot that was saved.
  | swap  // They're swapped with the saved ones, which forget the device if they've drawn before.

// Whatever a device starts with, and whatever is set, added, removed, enlarged, drawn, failed,
// lost, restored, swapped or gone back to, the next draw that succeeds leaves it with the current
// bytes. A buffer that it makes in a new size starts with `junk`, and then zeros.
pub fn matches_after(
  edit blocks: Blocks,
  frequency: Frequency,
  edit memory: List<u8>,
  junk: [u8],
  steps: [Step],
) -> Bool {
  proved require blocks.is_new(), memory.size == blocks.buffer_size(frequency)
  claim succeeds and result

  var saved = blocks.snapshot(), has_drawn = false, has_saved_drawn = false
  for step in steps {
    // Between steps, the blocks are never wrong about what the device holds.
    invariant is_in_step(blocks, frequency, memory)
    invariant has_drawn or blocks.on_device(frequency) is none
    invariant has_saved_drawn or saved.on_device(frequency) is none

    if step is :draw | :draw_with(_) { has_drawn = true }
    match step {
      :call(call) => make_call(edit blocks, call)
      :draw_with(fault) => _ = draw_to(edit blocks, frequency, edit memory, fault) catch _ {
        continue
      }
      :draw => draw_listed_to(edit blocks, frequency, edit memory)
      :lose_memory(byte) => {
        memory.fill(byte)
        blocks.forget_device()
      }
      :save => {
        saved = blocks.snapshot()
        has_saved_drawn = false
      }
      :restore => {
        blocks = saved.snapshot()
        has_drawn = false
      }
      :swap => {
        swap(edit blocks, edit saved)
        swap(edit has_drawn, edit has_saved_drawn)
        if has_drawn { blocks.forget_device() }
      }
    }

    size = blocks.buffer_size(frequency)
    if memory.size != size { memory = List.filled_by(size, at => junk.get(at) else 0) }
  }

  _ = draw_to(edit blocks, frequency, edit memory, none)
  memory == blocks.bytes(frequency)
}

// `memory` is the device's buffer for `frequency`. Wherever `blocks` relies on what that holds,
// it's right.
pub spec fn is_in_step(blocks: Blocks, frequency: Frequency, memory: [u8]) -> Bool {
  memory.size == blocks.bytes(frequency).size
    and (blocks.on_device(frequency) is none or blocks.on_device(frequency) == some(memory))
}

pub data DeviceBusy {}

// The upload that fails, counting from 0 in its draw, and what it leaves in its buffer.
pub data Fault { upload: Int, junk: List<u8> }

// After `draw_with`, the device has exactly the current bytes, and got them by the right uploads.
// One that fails misleads no later draw. This returns the ranges that one buffer was sent.
pub inline fn draw_to(
  edit blocks: Blocks,
  frequency: Frequency,
  edit memory: [u8],
  fault: Fault?,
) -> List<Range> fails DeviceBusy {
  proved require is_in_step(blocks, frequency, memory)
  claim never panics
  claim is_in_step(blocks, frequency, memory)
  claim blocks.bytes(frequency) == (old blocks).bytes(frequency)
  claim if fault is none { succeeds }
  claim if succeeds { memory == blocks.bytes(frequency) }
  claim if succeeds {
    are_right_uploads(result, (old blocks).on_device(frequency), memory, blocks.upload_cost())
  }

  claim if succeeds { blocks.on_device(frequency) == some(memory) }
  claim if succeeds and (old blocks).on_device(frequency) == some((old blocks).bytes(frequency)) {
    result.is_empty()
  }

  var made = List<Range>(), count = 0
  spec before = memory
  blocks.draw_with((upload, bytes) => {
    invariant blocks.buffer(frequency).history == (old blocks).buffer(frequency).history + made
    invariant is_copied(made, (old blocks).bytes(frequency), before, memory)

    if fault is some(Fault { upload: failing, junk }) and failing == count {
      if upload.frequency == frequency and junk.size == memory.size { memory.copy_from(junk) }
      fail DeviceBusy {}
    }

    count += 1
    if upload.frequency == frequency {
      end = upload.offset + upload.size
      memory[upload.offset..end].copy_from(bytes)
      made.push(Range { start: upload.offset, end })
    }
  }) catch busy {
    proof settles(blocks.buffer(frequency), (old blocks).buffer(frequency), made, before, memory)
    fail busy
  }

  proof settles(blocks.buffer(frequency), (old blocks).buffer(frequency), made, before, memory)
  proof if (old blocks).on_device(frequency) == some(memory) {
    no_change_is_no_upload(made, memory, blocks.upload_cost())
  }

  made
}

// The same goes for a device that takes the list from `draw`, and copies from `bytes`.
pub fn draw_listed_to(edit blocks: Blocks, frequency: Frequency, edit memory: [u8]) {
  proved require is_in_step(blocks, frequency, memory)
  claim is_in_step(blocks, frequency, memory)
  claim memory == blocks.bytes(frequency) and memory == (old blocks).bytes(frequency)

  uploads = blocks.draw()
  wanted = blocks.bytes(frequency)
  for done, upload in uploads {
    // The device has taken just this buffer's uploads so far.
    invariant is_copied(ranges_in(uploads[..done], frequency), wanted, old memory, memory)

    end = upload.offset + upload.size
    if upload.frequency == frequency {
      memory[upload.offset..end].copy_from(wanted[upload.offset..end])
    }
  }

  proof uploads_suffice(
    ranges_in(uploads, frequency),
    (old blocks).on_device(frequency),
    wanted,
    blocks.upload_cost(),
    old memory,
    memory,
  )
}

// ## Lemmas

// What the copies did to the device's memory, in each state that a draw can leave a buffer in.
proof fn settles(buffer: Buffer, was: Buffer, made: [Range], before: [u8], after: [u8]) {
  require was.on_device() is none or was.on_device() == some(before)
  require buffer.on_device() is none
    or (buffer.history == was.history + made and is_copied(made, was.bytes(), before, after))
  claim if buffer.is_drawn_from(was) {
    after == was.bytes() and are_right_uploads(made, was.on_device(), after, was.upload_cost())
  }

  claim if identical(buffer, was) { buffer.on_device() is none or after == before }

  // A finished draw made the right uploads, and those leave the wanted bytes.
  if buffer.is_drawn_from(was) {
    uploads_suffice(made, was.on_device(), was.bytes(), was.upload_cost(), before, after)
  }
}
