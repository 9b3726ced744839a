# Reviews

## 2027-01-09, at 090ed74
One bug, of time. I saw no wrong answer, lost byte or panic beyond those that README.md names.

### What I tried
All of it was from a separate program that imports the package, in an optimized build.
- About 2 million random calls against a model written for this review, comparing every answer and fault message. They used each pointer size and byte order, read-only marks, nested attempts, and the smallest and largest Ints. Twenty more runs had blocks of 5 MiB, for the copies that use several cores.
- Layouts that are empty, hugely aligned, a million deep or 200,000 fields wide, and the order of refusals for `store` and `assign` on a read-only block.
- The time of 400,000 attempts that are nested, kept or undone in several orders, of a list of 2 million 4-byte pointers, and of copies of 500 MB. The memory that attempts save, which is about what README.md says.
- README.md's first example, and slow/importer.sh.

### Bug: asking what an outer attempt has touched can take minutes
An evaluator that asks after each write, so as to name the statement that changed an outside object, takes quadratic time while inner attempts are open. Both inputs start with a new Memory.

```stet
// A: one inner attempt initializes the blocks that the outer one allocated.
outer = memory.begin_attempt()
blocks = List.filled_by(400_000, _ => memory.allocate(8))
_ = memory.begin_attempt()
for at in blocks {
  memory.write(at, :u8, :int(1))
  _ = memory.touched_blocks(outer)
}
```

```stet
// B: each level of a recursion has an attempt, and writes to its caller's local.
outer = memory.begin_attempt()
for _ in 0..200_000 {
  at = memory.allocate(8)
  _ = memory.begin_attempt()
  memory.write(at, :u8, :int(1))
  _ = memory.touched_blocks(outer)
}
```

**The right answer** is an empty list each time, within seconds in all. By rule 16 of NOTES.md an attempt's time goes with what it touches, and each pass here writes one byte. The sizes are the project's own: bench/evaluate.stet has 400,000 live blocks, and test/attempts.stet nests 200,000 attempts.

**What it did.** The lists were right, but A took 249 s and B took 143 s. With 100,000 passes they took 13 s and 32 s. A takes 5 ms without its inner attempt, and B takes 0.1 s if it asks about the innermost attempt. Asking just once is quick.

### For the owner to decide
README.md or NOTES.md names each of these, so none is counted as a bug. I tried each, and it could hurt a user.
1. **Undoing takes back a read-only mark.** I wrote "hi", marked it in an attempt and undid that. Writing 72 then succeeded, and it was exported as a writable "Hi". So a compiler that marks a literal on first use has to mark it again after an undo. The mark also puts the block in `touched_blocks`, so README.md's `try_constant` would call that evaluation not constant.
2. **Evaluated code can use far more memory than the budget.** With 16 MiB in use, the peak was 2.8 GB for 100 nested attempts that each filled one block, 419 MB when each byte was a piece of a different pointer, and 277 MB for blocks of 1 byte. Moving 64 MiB of aligned pointers by one byte peaked at 647 MB. At the default budget, those ratios are 10 GB and up. With no limit as the budget, `allocate(1 << 40)` stops the program.
3. **Another Memory's pointers and attempts are accepted.** One overwrote an unrelated block, and the other undid an unrelated attempt, with no fault.
4. **A union that once held a pointer can't be exported after a narrower member is written.** After `u.p = &x; u.c = 1`, which is valid C, it fails with "byte 1 is piece 1 of a pointer to block0+0, but not part of a whole one". The caller has to unset the rest first.
5. **Some numbers that evaluated code may choose still panic:** an alignment of 0 for `allocate`, and a size of -1 for `explicit_record`.
6. **`==` on layouts** took 23 s for two types that each double 30 times.
