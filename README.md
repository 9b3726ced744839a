# const_memory
Memory for a compile-time evaluator. Code that's evaluated early has to handle pointers before anything has an address, so each byte here is one of three things: unset, a number, or a piece of a pointer. Copies, unions and partial overwrites keep track of which. A read returns a value or says what's wrong, and a finished block is exported as bytes with a list of pointers for the linker to fill in.

Add it to a program with `stet add DIR you/const_memory`, where DIR is this folder.

```stet
import you/const_memory { Layout, Memory, Target }

fn main() {
  target = Target { pointer_size: 8, byte_order: :little }
  node = Layout.record(target, [
    ("value", Layout.scalar(target, :i32)),
    ("next", Layout.scalar(target, :pointer)),
  ])

  var memory = Memory(target)
  (a, b) = (memory.declare(node), memory.declare(node))
  memory.store(a.field("next"), :pointer(b.at))
  memory.assign(b, a)
  Console.print("{memory.load(b.field("next"))}")  // pointer(block1+0)

  _ = memory.load(b.field("value")) catch fault {
    Console.print("{fault}")  // can't use 4 bytes at block1+0: bytes 0 to 3 are unset
  }

  for relocation in memory.export_block(a.at.block).relocations {
    Console.print("{relocation.pointer} goes at {relocation.offset}")  // block1+0 goes at 8
  }
}
```

demo/main.stet is a longer example. Build it with `stet build demo/main.stet -o tmp/demo`.

| To | Call |
|-|-|
| Start | `Memory(target)`, or `Memory(target, budget)` |
| Describe a type | `Layout.scalar`, `array`, `record` and `union`, or `explicit_record` for your own offsets and a size that's a multiple of the alignment |
| Make or drop a block | `declare(layout)`, `allocate(size, alignment)`, `free(block)` |
| Find a part of a value | `place.field(name)`, `place.item(index)`, or `Place { at, layout }` for a cast |
| Use a place | `load(place)`, `store(place, value)`, `assign(to, from)` |
| Switch a union's member | `store`, and then `clear_leftover_pieces(place)` |
| Use a pointer | `read(at, scalar)`, `write(at, scalar, value)`, `at.checked_plus(bytes)` |
| Move one byte, whatever it is | `read_byte(at)`, `write_byte(at, byte)` |
| Work on a range | `copy_bytes(to, from, size)`, `fill(at, size, byte)`, `read_bytes(at, size)`, `write_bytes(at, bytes)` |
| Protect a literal or a `const` | `make_read_only(block)` |
| Look at a block | `size_of(block)`, `unset_ranges(block)`, `is_read_only(block)` |
| Look at the budget | `memory.budget`, `memory.bytes_in_use` |
| Try something | `begin_attempt()`, then `keep(attempt)` or `undo(attempt)` |
| Look at attempts | `touched_blocks(attempt)`, `open_attempt_count()`, `attempt.number` |
| Finish | `export_block(block)`, `export_reachable(root)` |

A refused access fails with a `Fault`, which prints as a message and has a `problem` to match on. The cases are in internals/fault.stet. Targets can have pointers of 2, 4 or 8 bytes, in either byte order. `load` and `store` refuse a pointer's layout that was made for another pointer size, before they look at the block or the value. Other calls take such a layout as it is.

**Don't pass one Memory's pointers to another.** That isn't noticed. The pointer reaches whichever block has its number there, so it can read, overwrite or free an unrelated one. The same goes for its attempts.

A size, a count, an alignment or a field's offset can be any Int, so evaluated code may choose them. Your program only panics for a negative budget.
- An alignment that isn't a positive power of two is refused before anything else, with `TooLarge.bad_alignment(3)`, which prints as "the alignment 3 isn't a power of two".
- Next, a size or a count that's negative or over 2^56 is refused as too large for the target.
- A field at a negative offset doesn't fit inside its record, just like one past its end.

`==` on layouts or places walks the whole type each time that a part is used, which takes seconds if a type doubles 30 times. To compare types, use ids of your own.

A copy of 4 MiB or more, and an `export_reachable` of over 2,048 blocks, use several cores. The results are the same on any number of them, and `STET_CORES` sets a limit.

## Unions
A store only changes its own bytes. So if a union held a pointer and you store a smaller member, the pointer's other pieces stay, and the block can't be exported. Clear the union's leftover pieces after you switch members:

```stet
// Like `u.p = &x; u.c = 1` in C.
fn switch_members(edit memory: Memory, x: const_memory.Pointer) -> const_memory.Image {
  either = memory.declare(Layout.union(memory.target, [
    ("p", Layout.scalar(memory.target, :pointer)),
    ("c", Layout.scalar(memory.target, :u8)),
  ]))
  memory.store(either.field("p"), :pointer(x))
  memory.store(either.field("c"), :int(1))
  memory.clear_leftover_pieces(either)
  memory.export_block(either.at.block)  // It has the byte 1, and the rest is unset.
}
```

`clear_leftover_pieces(place)` unsets each piece in the place that isn't part of a whole pointer in its block, and changes nothing else. It's refused just as filling the place would be. In an attempt it touches the block and saves its bytes as that would, even if there's nothing to clear.

## Read-only blocks
A new block is writable. Once you've initialized it, `make_read_only(block)` marks it, in the same time whatever its size, and can be repeated. That and `is_read_only(block)` fail as `free` does if the block isn't live.

- A write, store, fill, copy, assignment or clearing of at least one byte to a read-only block fails with the problem `:read_only`, as in "can't use 1 byte at block0+1: the block is read-only". That's so even if it would change nothing, or only unset bytes. Any other reason to refuse it comes first.
- You can still read the block, copy from it, point to it, export it and free it. The mark doesn't pass to a copy of its bytes, or to the blocks that it points to.
- Each `Image` has `is_read_only`, for choosing its section.
- A block only becomes writable again if you undo the attempt that marked it.

## Attempts
An attempt lets you evaluate something, and take it back if it turns out not to be constant.

```stet
// Returns whether the evaluation was constant. If it wasn't, it leaves no trace.
fn try_constant(edit memory: Memory, evaluate: fn(edit Memory) -> Bool) -> Bool {
  attempt = memory.begin_attempt()
  is_constant = evaluate(edit memory) and memory.touched_blocks(attempt).is_empty()
  if is_constant { memory.keep(attempt) } else { memory.undo(attempt) }
  is_constant
}
```

- **Beginning.** Attempts are numbered from 0, and no number is reused. They nest to any depth, and every call answers inside one as it does outside.
- **Undoing** makes each block that was live at the start what it was then, read-only or not, even if it has been freed since, and puts `bytes_in_use` back. The blocks that the attempt allocated are freed, and their ids are never reused. Images that you've exported don't change.
- **Keeping** leaves the changes, as part of any attempt around it.
- **Ending** an attempt either way ends those inside it the same way. Nothing else ends one, so catch a failure of your evaluation and undo it, or the attempt stays open.
- `touched_blocks` lists the blocks that were live at the start and have since been written to, freed or turned read-only, once each and in order of id. A write counts even if it changed nothing, and so do inner attempts that are open or kept. A refused call, an access of no bytes, a copy's source, marking a block that's read-only already, and whatever has been undone don't count. The time to ask goes with the length of the list, whatever else the attempts inside have touched and however many they are, so you can ask after each write.

`keep`, `undo` and `touched_blocks` fail with `NotOpen`, which prints as "attempt 1 isn't open", if that's so. They never fail otherwise.

**What's saved** for undoing isn't charged to the budget. An attempt only saves from blocks that were live when it began:
- Each aligned 256 bytes that it writes to, once, with about 200 bytes of bookkeeping. Overwriting all of a large block saved 1.8 times its size, or 9 times if it was all 4-byte pointers, which are in the table. Writing to a block of 16 bytes saved about 300.
- Each block that it frees, which is kept and not copied if it's over 256 bytes. That's on top of what it saved by writing to the block, and the block's size can be allocated again meanwhile.
- About 100 bytes for each block that it makes read-only, and none of the block's own.
- If it's inside another attempt, a stamp for each block that it touches from before that one, so that `touched_blocks` finds it quickly. That's about 10 bytes each if their ids are close together, and a few hundred if they're far apart.

So for blocks of numbers, an attempt can hold about 3 times the bytes that were in use when it began, and up to about 500 bytes more for each block. **Each open attempt can hold that much,** since nested ones save the same bytes separately, and each takes about 100 bytes itself. If evaluated code decides how deep they nest, limit that. Keeping an inner attempt drops what the outer one doesn't need. Apart from the spare room of lists that have grown, an attempt that has ended takes nothing more, and once none is open that room goes too.

## The budget
A Memory has a budget in bytes, which is 2^30 unless you give another. The bytes in use are the sum of the sizes of the live blocks. They may reach the budget exactly, and freeing a block gives its size back at once, even inside an attempt.

`allocate` and `declare` fail with `TooLarge`. It's `:bad_alignment` as above, or else `:for_target` if the target can't address the block, and otherwise `:for_budget(size, left)`, which prints as "can't allocate 401 bytes: the budget has 400 left". A refusal changes nothing, and uses up no block id.

Your program still stops if the machine runs out of memory, so leave room for what the budget doesn't count:
- A bit for each byte, and the rounding of each block up to a multiple of 8 bytes. A block's alignment takes no room.
- 8 bytes for every block that the Memory has ever had, even an empty or a freed one, and about 200 more for a block of over 256 bytes.
- The room of a freed block of up to 256 bytes, which is kept for later blocks of its size until the Memory is dropped, and the spare room of lists that have grown.
- The room of a freed block of over 256 bytes. That goes back to the allocator, but while a few of its neighbors stay live, it may only be used for later blocks of about its size.
- The table of pointers that aren't kept in their own bytes (see Speed). Freeing a block gives back the room that its pointers took. For small blocks, the table keeps a bit for each byte of their room, up to 768 bytes for each 2 KiB that still has a piece, and the room of the pointers in the last 64 KiB or so that were freed.
- Layouts, exported images, what a copy saves while it runs, and what open attempts have saved.

With a budget of 16 MiB, the peak was 1.1 times the budget for one block of numbers, 8 times for one of 4-byte pointers, and 17 times for blocks of 1 byte. Freed blocks can take far more, so if evaluated code can make blocks in a loop, limit its steps too:

| Budget | What uses it up | In use at the end | Peak |
|-|-|-|-|
| 16 MiB | Blocks of each multiple of 8 bytes up to 256 in turn, which are filled with numbers and all freed | Nothing | 650 MB, or 40 times |
| 16 MiB | The same, filled with 4-byte pointers | Nothing | 820 MB, or 51 times |
| 64 MiB | Filled blocks of 264 bytes, of which all but every 64th are freed, and so on with sizes a quarter larger each time, up to 1 MB | 30 MiB | 650 MB, or 10 times |

## What's proved
These hold for any Memory and any arguments, but say nothing about a call that panics or runs out of memory (see Panics, below), or about how long a call takes. They take each pointer and attempt to be that Memory's own. The claims are on Memory's methods in const_memory.stet and on the calls of internals/layout.stet and internals/place.stet. Those about several calls are in proved.stet.

**Pointers**
- A stored pointer that's copied byte by byte, in order, reads back as the same pointer, unless the copy overwrites its own source before reading it.
- Reading bytes as a pointer gives a pointer to a block exactly when all of that pointer's pieces are there, in order. So mixed pieces never form one.

**Numbers**
- A read gives a number only from bytes that are all numbers, and so never from unset bytes or from a piece. Such bytes can always be read, as any type but a bool.
- The number is the one that those bytes stand for, in the target's byte order and in two's complement. A value that was written reads back as itself.
- `write` and `store` succeed exactly when the value is one of the type's and its bytes are inside a live block that's writable. `read` and `load` succeed exactly when the bytes stand for a value of the type. For `load` and `store`, the layout also has to be a scalar's, with the size that it has on the Memory's target.

**Writes and copies**
- `copy_bytes` succeeds exactly when both ranges are inside live blocks and no byte of the destination is read-only, and `assign` when they're also the same size. They leave in the destination what the source had before, however the two overlap.
- A write or a fill leaves the bytes that it was given. No write or copy changes a byte outside its range, and a call that fails changes nothing.
- `clear_leftover_pieces` succeeds exactly when the place is inside a live block and none of its bytes is read-only. It unsets just those pieces in the place that aren't part of a whole pointer in the block. It changes no number, no whole pointer and no byte outside the place, and always comes to an end.

**Fields and items**
- Each field or item of a layout has the type that it was given. The fields of `Layout.record` are in order, at multiples of their alignments from the record's start, and never overlap. Those of a union all begin at 0, and those of `explicit_record` are where they were put.
- A layout's size is a multiple of its alignment, and each item of an array is at a multiple of its alignment from the array's start.
- `allocate` and `explicit_record` refuse an alignment that isn't a power of two as `:bad_alignment`, whatever else is wrong. With any other, `explicit_record` refuses a size that's negative or over 2^56 as `:for_target`. Every field of a record is inside it.
- `Layout.array` succeeds exactly when its count is from 0 to 2^56 and its size fits the target.
- `field` and `item` succeed exactly when the layout has that part and its offset doesn't overflow. They give that part, which is inside the place that it's a part of.

**Blocks**
- A new block is all unset, even in the room of a freed one. No two live blocks share a byte, and no byte is two things at once, such as unset and a piece.
- `free` succeeds exactly when the block is live. Neither it nor `allocate` changes any other block, and a freed block stays freed unless an attempt is undone. No id is given out twice.

**Read-only blocks**
- A read-only block keeps its bytes and stays read-only, unless you call `free` or `undo`. Every write, store, fill, copy, assignment or clearing of at least one byte of it fails. One of no bytes is never refused for being read-only.
- A new block is writable. After any calls on a new Memory, with any attempts, a block is only read-only if `make_read_only` was called on that block.
- `make_read_only` and `is_read_only` succeed exactly when the block is live. Making a block read-only leaves it so, and changes no byte and no other block.

**Attempts**
- After `undo`, each block that was live when the attempt began has the size, the alignment, the bytes and the read-only mark that it had then, no other block is live, and `bytes_in_use` is what it was. That holds whatever was done in between, with any inner attempts. So a pointer reaches the block that it was made for, or none.
- Beginning or keeping an attempt changes no block. Each attempt gets the next number. Ending one leaves open just those around it, and no other call ends one.
- `keep`, `undo` and `touched_blocks` succeed exactly when the attempt is open, and always come to an end.
- `touched_blocks` is in order, has no block twice, and has only blocks that were live when the attempt began. It lists every one of those that has changed.

**The budget**
- `bytes_in_use` is the sum of the live blocks' sizes, and is never over the budget, which never changes.
- `allocate` and `declare` succeed exactly when the alignment is a power of two, and the block fits both the target and what's left of the budget. It fits the target if its size is from 0 to 2^56, and less than the size of the address space.

**Exports**
- `export_block` succeeds exactly when the block is live, and each of its pieces is part of a whole pointer to a live block.
- An image has the block's size, alignment and numbers, with zeros for its other bytes, and is read-only exactly when the block is. Its relocations are the block's pointers, in order, with no overlap and no piece left out. Its unset ranges are the runs of unset bytes, in order, and so are those of `unset_ranges`.
- `export_reachable` succeeds exactly when every block that the root leads to can be exported. It gives such an image of each of those blocks once, with the root first, and of no other. So every relocation is to a block that's in the list.
- Both exports always come to an end.

**Panics**
- The package's own code panics in just three cases: if `Pointer.plus` overflows, if a Memory would need 2^32 large blocks at once, and if it would begin its 2^63rd attempt. `load` and `store` never panic, whatever the layout, and nor does `explicit_record`, whatever its numbers.
- That doesn't cover an argument that's outside its type, which panics in your code: a pointer size other than 2, 4 or 8, or a negative budget.
- Nor does it cover running out of memory, which stops your program. Staying within the budget doesn't rule that out (see The budget).

## What's only tested
- The size of each scalar type, and which offsets and pieces are too large for a target. The claims ask the same functions that the code does.
- Which size and alignment a layout gets, that it has no more padding than C's, and which other records and unions are refused.
- Which access and which problem a fault names, its details and its message, and so that `:read_only` comes after every other problem. The same goes for whether `allocate` blames the target or the budget.
- That the default budget is 2^30.
- That `touched_blocks` lists a write or a clearing that changed nothing, and leaves out the blocks that weren't touched.
- How long attempts and `touched_blocks` take (test/attempts.stet and test/touched.stet), and how much attempts save (tests/saved.tests). The sizes above were measured by hand.
- That freed pointers give back their room (test/freed_pointers.sh).
- How long marking takes (test/read_only.sh).
- That `export_reachable` puts nearer blocks first.
- That a large copy of plain bytes is fast (test/large_copy.stet), and that one inside a block doesn't save its source first (tests/large_copy.tests, which counts the bytes allocated and uses no clock).

tests/model.tests and tests/runs.tests compare generated runs with a plain version that tags every byte. They use every scalar type, and places in generated records, unions and arrays. In runs with attempts, the plain version is copied whole at the start of each. test/evaluate.sh runs a large evaluation, and checks that its checksum is the one from before the tuning. slow/importer.sh checks that a user's program with `must only panic explicitly` can be proved on a fresh checkout, which takes that program about a minute the first time.

## Speed
A pointer is fastest when it has 8 bytes, is stored at a multiple of 8, and has an offset from 0 to under 512 MiB. It's then kept in its own bytes. Any other is kept as pieces in a table. The first one there costs a bit for each byte before it in its block, and undoing doesn't give that room back. Freeing small blocks with such pointers pays for giving back their room, which adds about a third to the time to make, fill and free them by the hundred thousand.

With no attempt open, a write or a free pays one comparison for attempts, and other calls nothing. Inside one, so does a write to a block that it allocated. An inner attempt's first change to a block from before the enclosing one also pays to keep `touched_blocks` quick. That's a few percent while up to 8 blocks have been changed in that way, and up to about 40% with more. A read-only mark takes no room, and the usual writes test it in the same comparison that finds the block. The others pay a few instructions for it.

bench/evaluate.stet is ten rounds of a compiler's evaluation, each with 400,000 live blocks and 60 MB of data. It takes 0.9 s on four cores and 1.2 s on one, with a peak of about 260 MB, half of which is the export. test/large_copy.stet checks that a plain copy of 64 MiB stays near the speed of memcpy, and one of 32 MiB inside a block near that of memmove. For more, build bench/main.stet and give it a block size in MiB. These were measured on one shared x86-64 machine with four cores, with blocks of 64 MiB.

| Job | Time |
|-|-|
| Copying plain bytes | 0.5 to 0.7 times memcpy's |
| Copying records that have padding, to an odd offset | 1.5 times memcpy's |
| Reading or writing a number | 2 to 6 ns |
| Reading or writing an aligned pointer | 5 to 9 ns, or 60 ns to read in a scattered order |
| Reading, copying or exporting a pointer in the table | 20 to 40 ns, or 170 ns in a scattered order |
| Allocating and freeing a small block | 6 ns |
| An attempt that allocates, writes a number and is undone | 400 ns |
| Writing in an attempt to an older block's bytes, once they're saved | 27 ns |
| A large copy in an attempt | 35 to 170 ms the first time, and then the same as outside one |
