# Reviews

## 2027-01-09, at 090ed74
One bug, of time. I saw no wrong answer, lost byte or panic beyond those that README.md names.

### What I tried
All of it was from a separate program that imports the package, in an optimized build.
- About 2 million random calls against a model written for this review, comparing every answer and fault message. They used each pointer size and byte order, read-only marks, nested attempts, and the smallest and largest Ints. Twenty more runs had blocks of 5 MiB, for the copies that use several cores.
- Layouts that are empty, hugely aligned, a million deep or 200,000 fields wide, and the order of refusals for `store` and `assign` on a read-only block.
- The time of 400,000 attempts that are nested, kept or undone in several orders, of a list of 2 million 4-byte pointers, and of copies of 500 MB. The memory that attempts save, which is about what README.md says.
- README.md's first example, and slow/importer.sh.

### Bug: asking what an outer attempt has touched can take minutes
An evaluator that asks after each write, so as to name the statement that changed an outside object, takes quadratic time while inner attempts are open. Both inputs start with a new Memory.

```stet
// A: one inner attempt initializes the blocks that the outer one allocated.
outer = memory.begin_attempt()
blocks = List.filled_by(400_000, _ => memory.allocate(8))
_ = memory.begin_attempt()
for at in blocks {
  memory.write(at, :u8, :int(1))
  _ = memory.touched_blocks(outer)
}
```

```stet
// B: each level of a recursion has an attempt, and writes to its caller's local.
outer = memory.begin_attempt()
for _ in 0..200_000 {
  at = memory.allocate(8)
  _ = memory.begin_attempt()
  memory.write(at, :u8, :int(1))
  _ = memory.touched_blocks(outer)
}
```

**The right answer** is an empty list each time, within seconds in all. By rule 16 of NOTES.md an attempt's time goes with what it touches, and each pass here writes one byte. The sizes are the project's own: bench/evaluate.stet has 400,000 live blocks, and test/attempts.stet nests 200,000 attempts.

**What it did.** The lists were right, but A took 249 s and B took 143 s. With 100,000 passes they took 13 s and 32 s. A takes 5 ms without its inner attempt, and B takes 0.1 s if it asks about the innermost attempt. Asking just once is quick.

### For the owner to decide
README.md or NOTES.md names each of these, so none is counted as a bug. I tried each, and it could hurt a user.
1. **Undoing takes back a read-only mark.** I wrote "hi", marked it in an attempt and undid that. Writing 72 then succeeded, and it was exported as a writable "Hi". So a compiler that marks a literal on first use has to mark it again after an undo. The mark also puts the block in `touched_blocks`, so README.md's `try_constant` would call that evaluation not constant.
2. **Evaluated code can use far more memory than the budget.** With 16 MiB in use, the peak was 2.8 GB for 100 nested attempts that each filled one block, 419 MB when each byte was a piece of a different pointer, and 277 MB for blocks of 1 byte. Moving 64 MiB of aligned pointers by one byte peaked at 647 MB. At the default budget, those ratios are 10 GB and up. With no limit as the budget, `allocate(1 << 40)` stops the program.
3. **Another Memory's pointers and attempts are accepted.** One overwrote an unrelated block, and the other undid an unrelated attempt, with no fault.
4. **A union that once held a pointer can't be exported after a narrower member is written.** After `u.p = &x; u.c = 1`, which is valid C, it fails with "byte 1 is piece 1 of a pointer to block0+0, but not part of a whole one". The caller has to unset the rest first.
5. **Some numbers that evaluated code may choose still panic:** an alignment of 0 for `allocate`, and a size of -1 for `explicit_record`.
6. **`==` on layouts** took 23 s for two types that each double 30 times.

## 2027-01-09, second review, at 79b872a
I found no new bug. The code hasn't changed since the review above, so its bug is still open.

### What I tried
I looked where that review didn't, from a separate program that imports the package.
- **gcc as the known answer.** 30,000 generated C globals, of nested structs, unions and arrays, with 4-byte and 8-byte pointers (`-malign-double` for the former). The images' sizes, alignments, bytes and 140,000 relocations all matched gcc's object files, and `export_reachable` put nearer blocks first. Half were first copied byte by byte to another offset and back, and then overwritten and freed in an attempt that was undone. I repeated 3,000 of them in a development build.
- **Other quadratic times.** 12,000 generated loops of 30,000 passes, which mix beginning, keeping and undoing with writes, copies, frees, marks, exports and a limited number of `touched_blocks` calls on the innermost attempt. The slowest took 0.23 s. By hand: ids and offsets at power-of-two strides, a pointer written and erased at the end of a 1 GiB block, small exports among 10 million ids, and a list of 16 million blocks.
- **Several at once.** 64 copies of a Memory with an attempt open, sharing one layout, each making an 8 MiB copy and a large export inside `parallel.map`. The checksums were the same as one at a time, with `STET_CORES` at 1, 2, 4 and 64. A small job also gave the same answer as a build-time `const`.
- **Leaks.** 3 million inner attempts that write, free and are kept or undone, and a block that's reallocated 4,000 times as it grows. Neither leaked.
- README.md's `try_constant`, nested 2,000 deep.

I didn't try a build for another language or processor.

### For the owner to decide
These add to item 2 above. README.md warns that memory can far exceed the budget and says to limit steps, so I don't count them as bugs. But someone who sizes a machine by its list and figures could still run out, and rule 11 of NOTES.md rests on that list.
1. **Freed blocks of over 256 bytes can go on taking memory, which the list doesn't mention.** With a budget of 64 MiB, I used up what was left of it with filled blocks of 264 bytes, and freed all but every 64th. I repeated that with sizes a quarter larger each time, up to 1 MB. The peak was 651 MB, with 30 MiB in use at the end. Freeing them all each time peaked at 145 MB, which is about what the list allows. With a budget of 256 MiB, the peaks were 2.9 GB and 537 MB.
2. **Freed small blocks that held pointers took 250 times the budget, where README.md's largest figure is 40.** With 4-byte pointers and a budget of 16 MiB, I used it all up with blocks of 8 bytes, filled them with different pointers, and freed them all. I repeated that for each multiple of 8 up to 256. The peak was 4.0 GB, with no attempt and nothing live at the end. Without the pointers it was 647 MB. The list names the table, but not that its room is kept after a free.
