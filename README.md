# const_memory
This package is the memory for a compile-time evaluator, the part of a compiler that runs code early to work out its constants. Such code handles pointers before anything has an address, so each byte here is one of three things: unset, a number, or a piece of a pointer. Copies, unions and partial overwrites keep track of which. A read returns a value or says what's wrong, and a finished block is exported as bytes with a list of pointers for the linker to fill in.

## Getting started
Make a project and add the package to it. DIR is the path of the folder that this file is in.

```sh
stet new evaluator tool empty
cd evaluator
stet add DIR you/const_memory
```

Put this in src/main.stet. It makes two records, points one at the other, copies it, and exports it.

```stet
import you/const_memory { Layout, Memory, Target }

fn main() {
  target = Target { pointer_size: 8, byte_order: :little }
  node = Layout.record(target, [
    ("value", Layout.scalar(target, :i32)),
    ("next", Layout.scalar(target, :pointer)),
  ])

  var memory = Memory(target)
  (a, b) = (memory.declare(node), memory.declare(node))
  memory.store(a.field("next"), :pointer(b.at))
  memory.assign(b, a)
  Console.print("{memory.load(b.field("next"))}")

  // Nothing was stored in this field, so the read is refused.
  _ = memory.load(b.field("value")) catch fault { Console.print("{fault}") }

  for relocation in memory.export_block(a.at.block).relocations {
    Console.print("{relocation.pointer} goes at {relocation.offset}")
  }
}
```

Build it and run it.

```sh
stet build
tmp/main
```

It prints these lines.

```text
pointer(block1+0)
can't use 4 bytes at block1+0: bytes 0 to 3 are unset
block1+0 goes at 8
```

demo/main.stet is a longer example, which `stet run demo/main.stet` runs from this folder.

## Using it
| To | Call |
|-|-|
| Start | `Memory(target)`, or `Memory(target, budget)` |
| Describe a type | `Layout.scalar`, `array`, `record` and `union`, or `explicit_record` for your own offsets |
| Make or drop a block | `declare(layout)`, `allocate(size, alignment)`, `free(block)` |
| Find a part of a value | `place.field(name)`, `place.item(index)`, or `Place { at, layout }` for a cast |
| Use a place | `load(place)`, `store(place, value)`, `assign(to, from)` |
| Switch a union's member | `store`, and then `clear_leftover_pieces(place)` |
| Use a pointer | `read(at, scalar)`, `write(at, scalar, value)`, `at.checked_plus(bytes)` |
| Move one byte, whatever it is | `read_byte(at)`, `write_byte(at, byte)` |
| Work on a range | `copy_bytes(to, from, size)`, `fill(at, size, byte)`, `read_bytes(at, size)`, `write_bytes(at, bytes)` |
| Protect a literal or a `const` | `make_read_only(block)` |
| Look at a block | `size_of(block)`, `unset_ranges(block)`, `is_read_only(block)` |
| Look at the budget | `memory.budget`, `memory.bytes_in_use` |
| Try something | `begin_attempt()`, then `keep(attempt)` or `undo(attempt)` |
| Look at attempts | `touched_blocks(attempt)`, `open_attempt_count()`, `attempt.number` |
| Finish | `export_block(block)`, `export_reachable(root)` |

A refused access fails with a `Fault`, which prints as a message and has a `problem` to match on. The cases are in internals/fault.stet, and NOTES.md has the finer rules.

- **Don't pass one Memory's pointers or attempts to another.** That isn't noticed, and they reach whichever block or attempt has their number there.
- A target's pointers have 2, 4 or 8 bytes, in either byte order. `load` and `store` refuse a pointer's layout for another size before they look at the block or the value. Other calls take such a layout as it is.
- To compare types, use ids of your own. `==` on layouts or places walks a part each time that it's used, which takes seconds if a type doubles 30 times.
- A copy of 4 MiB or more, and an `export_reachable` of over 2,048 blocks, use several cores. The results are the same on any number of them, and `STET_CORES` sets a limit.

### Sizes and the budget
A size, a count, an alignment or a field's offset can be any Int, so evaluated code may choose them. A block or a layout is refused with `TooLarge`, for the first of these reasons that applies.

1. It's `:bad_alignment` if the alignment isn't a positive power of two.
2. It's `:for_target` if a size or a count is negative or over 2^56, or the size isn't less than that of the target's address space.
3. It's `:for_budget(size, left)` if a block doesn't fit what's left of the budget.

A refusal uses up no block id. `explicit_record` also needs a size that's a multiple of its alignment, and fields that are inside it, so it refuses a negative offset.

The budget is 2^30 bytes unless you give another. The live blocks' sizes may reach it exactly, and freeing a block gives its size back at once, even inside an attempt.

**The budget isn't a limit on your program's memory,** and your program stops if that runs out. If evaluated code can make blocks in a loop or nest attempts, limit its steps too. Leave room for these, which the budget doesn't count (see Measurements).
- Each byte takes one more bit, and each block is rounded up to a multiple of 8 bytes. Its alignment takes no room.
- Every block that the Memory has ever had takes 8 bytes, and a block of over 256 bytes takes about 200 more.
- The room of a freed block of up to 256 bytes is kept for later blocks of its size, until the Memory is dropped. That of a larger one goes back to the allocator, but while a few of its neighbors stay live, it may only be used for blocks of about its size.
- Some pointers are kept in a table (see Time). Freeing a block gives back the room that its pointers took, apart from a little for small blocks.
- Layouts, exported images, the spare room of lists that have grown, what a copy holds while it runs, and what open attempts have saved all take room too.

### Unions
A store only changes its own bytes. So if a union held a pointer and you store a smaller member, the pointer's other pieces are *left over*. They don't read as a pointer or as a number, and an export fails with `:stray_piece` until they're overwritten, unset or cleared.

After you switch members, call `clear_leftover_pieces` on the union's place. It unsets each piece there that isn't part of a whole pointer in its block, and changes nothing else. It's refused just as filling the place would be. In an attempt it touches the block and saves its bytes as a fill would, even if there's nothing to clear.

### Read-only blocks
A new block is writable. Once you've initialized it, `make_read_only(block)` marks it, in the same time whatever its size, and can be repeated. That and `is_read_only(block)` fail as `free` does if the block isn't live.

- A write, store, fill, copy, assignment or clearing of at least one byte of the block then fails with `:read_only`, even if it would change nothing. Any other reason to refuse it comes first.
- You can still read the block, copy from it, point to it, export it and free it. The mark doesn't pass to a copy of its bytes, or to the blocks that it points to.
- Each `Image` has `is_read_only`, for choosing its section.
- A block only becomes writable again if you undo the attempt that marked it.

### Attempts
An attempt lets you evaluate something, and take it back if it turns out not to be constant.

```stet
// Returns whether the evaluation was constant. If it wasn't, it leaves no trace.
fn try_constant(edit memory: Memory, evaluate: fn(edit Memory) -> Bool) -> Bool {
  attempt = memory.begin_attempt()
  is_constant = evaluate(edit memory) and memory.touched_blocks(attempt).is_empty()
  if is_constant { memory.keep(attempt) } else { memory.undo(attempt) }
  is_constant
}
```

- Attempts are numbered from 0, and no number is reused. They nest to any depth, and every call answers inside one as it does outside.
- **Undoing** makes each block that was live at the start what it was then, even if it has been freed since. The blocks that the attempt allocated are freed, and their ids are never reused. Images that you've exported don't change.
- **Keeping** leaves the changes, as part of any attempt around it.
- Ending an attempt either way ends those inside it the same way. Nothing else ends one, so catch a failure of your evaluation and undo it. `keep`, `undo` and `touched_blocks` fail with `NotOpen` if the attempt isn't open.
- `touched_blocks` lists the blocks that were live at the start and have since been written to, freed or turned read-only. A write counts even if it changed nothing, and so do inner attempts that are open or kept. A refused call, an access of no bytes, a copy's source, marking a block that's read-only already, and whatever has been undone don't count. The time to ask goes with the length of the list, so you can ask after each write.

An attempt only saves what it changes in blocks from before it. **Each open attempt can still hold several times the bytes that were in use when it began,** since nested ones save the same bytes separately. Keeping an inner attempt drops what the outer one doesn't need. An attempt that has ended takes only the spare room of lists that have grown, and that goes too once none is open.

## What's proved
These hold for any Memory and any arguments, if each pointer and attempt is that Memory's own. They say nothing about time, or about a call that panics or runs out of memory. The claims are in const_memory.stet, proved.stet, internals/layout.stet and internals/place.stet.

**Pointers and numbers**
- A stored pointer that's copied byte by byte, in order, reads back as the same pointer, unless the copy overwrites its own source before reading it.
- A read gives a pointer to a block exactly when it asks for a pointer and all of that one's pieces are there, in order. So mixed pieces never form one.
- A read gives a number only from bytes that are all numbers, and so never from unset bytes or a piece. Such bytes can be read as any type but a bool. The number is the one that they stand for, in the target's byte order and in two's complement.
- A value that was written reads back as itself.
- `write` and `store` succeed exactly when the value is one of the type's and its bytes are inside a live, writable block. `read` and `load` succeed exactly when the bytes stand for a value of the type. `load` and `store` also need a scalar's layout, with the size that it has on the Memory's target.

**Writes and copies**
- A write or a fill leaves the bytes that it was given. No write or copy changes a byte outside its range, and a call that fails changes nothing.
- `copy_bytes` succeeds exactly when both ranges are inside live blocks and no byte of the destination is read-only, and `assign` when they're also the same size. The destination gets what the source had before, however the two overlap.
- `clear_leftover_pieces` succeeds exactly when the place is inside a live block and none of its bytes is read-only. It unsets just the leftover pieces there, and changes no number, no whole pointer and no byte outside the place.

**Fields and items**
- Each field or item has the type that it was given, and is inside its record or array. The fields of `Layout.record` are in order, aligned from the record's start, and never overlap. Those of a union begin at 0, and those of `explicit_record` are where they were put.
- A layout's size is a multiple of its alignment, and each item is aligned from its array's start.
- `Layout.array` succeeds exactly when its count is from 0 to 2^56 and its size fits the target.
- `allocate` and `explicit_record` refuse a bad alignment as `:bad_alignment`, whatever else is wrong. Otherwise `explicit_record` refuses a size that's negative or over 2^56 as `:for_target`.
- `field` and `item` give that part of a place. They succeed exactly when the layout has it and its offset doesn't overflow.

**Blocks and the budget**
- `allocate` and `declare` succeed exactly when the alignment is a power of two and the block fits both the target and the budget. `free`, `make_read_only` and `is_read_only` succeed exactly when the block is live.
- A new block is writable and all unset, even in the room of a freed one. No two live blocks share a byte, no byte is two things at once, and no id is given out twice.
- Allocating or freeing a block changes no other, and a freed block stays freed unless an attempt is undone.
- `bytes_in_use` is the sum of the live blocks' sizes, and is never over the budget, which never changes.
- Making a block read-only changes no byte and no other block. It then keeps its bytes and its mark unless you call `free` or `undo`, and every write of at least one byte to it fails. A write of no bytes is never refused for that.
- After any calls on a new Memory, a block is only read-only if `make_read_only` was called on it.

**Attempts**
- After `undo`, each block that was live when the attempt began has the size, the alignment, the bytes and the mark that it had then. No other block is live, and `bytes_in_use` is what it was. That holds whatever was done in between, so a pointer reaches the block that it was made for, or none.
- Beginning or keeping an attempt changes no block. Each attempt gets the next number. Ending one leaves open just those around it, and no other call ends one.
- `keep`, `undo` and `touched_blocks` succeed exactly when the attempt is open.
- `touched_blocks` is in order of id, has no block twice, and has only blocks that were live when the attempt began. It lists every one of those that has changed.

**Exports**
- `export_block` succeeds exactly when the block is live, and each of its pieces is part of a whole pointer to a live block.
- An image has the block's size, alignment, mark and numbers, with zeros for its other bytes. Its relocations are the block's pointers, in order, with no overlap and no piece left out. Its unset ranges are the runs of unset bytes, in order, and so are those of `unset_ranges`.
- `export_reachable` succeeds exactly when every block that the root leads to can be exported. It gives an image of each of those once, with the root first, and of no other. So every relocation is to a block in the list.

**Panics and endless loops**
- The package's own code panics only if `Pointer.plus` overflows, if a Memory would need 2^32 large blocks at once, or if it would begin its 2^63rd attempt. `load`, `store` and `explicit_record` never panic.
- An argument that's outside its type panics in your code. That's a negative budget, or a pointer size other than 2, 4 or 8.
- Clearing, both exports, `keep`, `undo` and `touched_blocks` always come to an end.

## What's only tested
- The size of each scalar type, and which offsets and pieces are too large for a target, are only tested, since the claims ask the same functions that the code does.
- So are the size and the alignment that a layout gets, that it has no more padding than C's, and which other records and unions are refused.
- Tests check which access and which problem a fault names, its details and its message. That includes `:read_only` coming last, and whether `allocate` blames the target or the budget.
- Tests check that the default budget is 2^30, that `export_reachable` puts nearer blocks first, and that `touched_blocks` lists a write that changed nothing and leaves out untouched blocks.
- Tests check that attempts, `touched_blocks`, marking and large plain copies are fast, that an overlapping copy doesn't save its source first, how much attempts save, and that freed pointers give back their room.

`stet prove` proves the claims. `stet test` runs the tests, of which tests/runs.tests compares generated runs with a plain version that tags every byte. With `--scripts` it also runs those in test/, which time built programs and check a large evaluation's answers. slow/importer.sh runs the first example, and checks that a user's program with `must only panic explicitly` can be proved, which takes that program a few minutes the first time.

## Measurements
These were taken by hand, on one shared x86-64 machine with four cores.

### Memory
With a budget of 16 MiB, the peak was 1.1 times the budget for one block of numbers, 8 times for one of 4-byte pointers, and 17 times for blocks of 1 byte. Freed blocks can take far more.

| Budget | What uses it up | In use at the end | Peak |
|-|-|-|-|
| 16 MiB | Blocks of each multiple of 8 bytes up to 256 in turn, which are filled with numbers and all freed | Nothing | 650 MiB, or 40 times |
| 16 MiB | The same, filled with 4-byte pointers | Nothing | 820 MiB, or 51 times |
| 64 MiB | Filled blocks of 264 bytes, of which all but every 64th are freed, and so on with sizes a quarter larger each time, up to about 1 MiB | 30 MiB | 650 MiB, or 10 times |

A block's first pointer in the table costs a bit for each byte before it, which undoing doesn't give back. For freed small blocks, the table keeps a bit for each byte of their room, up to 768 bytes for each 2 KiB that still has a piece, and the room of the pointers in the last 64 KiB or so that were freed.

For blocks of numbers, an open attempt can hold about 3 times the bytes that were in use when it began, and up to about 500 bytes more for each block.

| An attempt that | Takes |
|-|-|
| Is open | About 100 bytes |
| Writes to an older block | Each aligned 256 bytes that it writes to, once, and about 200 more. That's about 300 for a block of 16 bytes, and 1.8 times a large block's size, or 9 times if it's all 4-byte pointers |
| Frees an older block | The block as well, which isn't copied if it's over 256 bytes |
| Makes an older block read-only | About 100 bytes |
| Touches a block from before the attempt around it | A stamp for `touched_blocks`, of about 10 bytes if such ids are close together, and a few hundred if they're far apart |

### Time
A pointer is fastest when it has 8 bytes, is stored at a multiple of 8, and has an offset from 0 to under 512 MiB. It's then kept in its own bytes. Any other is kept as pieces in a table, though no call's answer shows the difference. Giving back that room adds about a third to the time to make, fill and free small blocks with such pointers by the hundred thousand.

A write or a free pays one comparison for attempts, unless its block is from before an open one. An inner attempt's first change to a block from before the one around it also pays for a stamp. That's a few percent while up to 8 blocks have one, and up to about 40% with more. Read-only marks take no room, and cost a write a few instructions at most.

bench/evaluate.stet is ten rounds of a compiler's evaluation, each with 400,000 live blocks and about 60 MiB of data. It takes 0.9 s on four cores and 1.2 s on one, with a peak of about 260 MiB, half of which is the export. bench/main.stet takes a block size in MiB, and times single jobs. These times are for blocks of 64 MiB.

| Job | Time |
|-|-|
| Copying plain bytes | 0.5 to 0.7 times memcpy's |
| Copying records that have padding, to an odd offset | 1.5 times memcpy's |
| Reading or writing a number | 2 to 6 ns |
| Reading or writing an aligned pointer | 5 to 9 ns, or 60 ns to read in a scattered order |
| Reading, copying or exporting a pointer in the table | 20 to 40 ns, or 170 ns in a scattered order |
| Allocating and freeing a small block | 6 ns |
| An attempt that allocates, writes a number and is undone | 400 ns |
| Writing in an attempt to an older block's bytes, once they're saved | 27 ns |
| A large copy in an attempt | 35 to 170 ms the first time, and then the same as outside one |
