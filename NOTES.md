# Notes

## Open questions about the spec
None.

## Rules that must always hold
1. A pointer that I copy byte by byte, in order, is still the same pointer.
2. Pieces that are mixed, out of order or incomplete never give me a pointer.
3. I never get a number out of unset bytes, or out of a piece of a pointer.
4. An overlapping copy gives what I'd get if I had saved the source first.
5. A write changes only the bytes that I named, and one that's refused changes nothing.
6. An export lists every pointer in the block, at its place, and loses no piece silently.
7. A large copy of plain bytes costs about as much as moving the bytes, apart from saving those that it overwrites, once in each attempt.
8. A value that I write reads back as the same value.
9. A new block is all unset, and allocating or freeing a block changes no other.
10. The sizes of my live blocks never add up to more than my budget, and a block that fits both the budget and the target is never refused, unless its alignment isn't a power of two.
11. If the machine can hold my budget and what the budget doesn't count, no size that I pass to `allocate` stops my program. No layout that I pass to `load` or `store` ever does.
12. Each item of an array is at a multiple of its alignment from the array's start.
13. After I undo an attempt, every block that was live when it began is exactly as it was then, and no other block is live.
14. No attempt makes a pointer reach a different block from the one that it was made for.
15. A freed block stays freed, unless I undo an attempt that began while it was live.
16. An attempt's time and memory go with what it touches. What's saved doesn't grow with writing the same bytes again or with inner attempts that have ended, and nothing stays saved once no attempt is open.
17. No write, store, fill, copy, assignment or clearing changes a byte of a read-only block.
18. A block is only read-only if I made that block so.
19. No alignment, and no size or offset for a record, stops my program.
20. The room that a freed block's pointers took is given back or used again.
21. Asking again what an attempt has touched costs only as much as the answer and what has changed since.
22. Clearing leftover pieces never changes a number, a whole pointer, or a byte outside the place.

## Other rules
- Pieces of two equal pointers aren't mixed. A piece knows only which pointer it's from (block and offset) and its position in it, so those of two stores of the same pointer are interchangeable. Pointers to different offsets of one block are different pointers.
- A partial overwrite destroys only the bytes that it writes. The other pieces stay, but don't read as a pointer or as a number. Putting the missing piece back makes the pointer whole again.
- An export gives unset bytes as zeros, and lists their ranges. A stray piece fails the export.
- Unset bytes are reported as ranges, and stored with one bit for each byte, so filling a large array out of order doesn't take quadratic time.
- An aligned 8-byte pointer is kept in its own bytes for as long as it's whole, and the sparse table has the pieces of those that are cut, unaligned or of another size. No call can tell the two apart.
- A pointer from another Memory isn't noticed, and reaches whichever block has its number here.
- Writing one member of a union leaves the union's other bytes as they were. If that leaves pieces of a pointer behind, the block can't be exported until they're overwritten, unset or cleared.
- A piece is left over unless all of its pointer's pieces are there, in order and in the same block. That pointer may reach outside the place that's cleared, and may be to a freed block.
- A copy or an assignment carries padding as it is, set or not. An assignment compares only the two sizes, and not the types.
- A pointer can't be read as an integer, even whole. Plain numbers that are read as a pointer give an `:address`, such as null, which can't be followed.
- An integer that doesn't fit its type is refused, and not wrapped, and so are bits that `Scalar.decode`'s type has no room for. Integers have at most 64 bits, and there are no bit fields.
- Floats are passed as their bits, so a NaN keeps its payload.
- A bool is read only from the byte 0 or 1.
- A read that meets both unset bytes and pieces reports the unset bytes.
- Accesses don't have to be aligned. A scalar's layout is aligned to its size.
- A pointer may point outside its block, and can be stored and exported that way, if its offset is less than the size of the target's address space in either direction. A block or a layout has to be smaller than that space too, and at most 2^56 bytes. An alignment isn't checked against the space.
- `explicit_record` checks its alignment, that its size is from 0 to 2^56, each field in turn, that the target can address the size, and last that the size is a multiple of the alignment. Its fields don't have to be aligned.
- An array's count is refused if it's negative or over 2^56, even if its items are empty.
- An access of no bytes still needs a live block, and an offset from 0 to its size.
- A write to a read-only block is refused for that only if nothing else refuses it, and only if it has at least one byte.
- A block's id is never reused, even if the attempt that allocated it is undone. A pointer to a freed block can be read and copied, but not followed or exported.
- There's no limit on the number of blocks, or on how deep attempts nest.
- Freeing an empty block touches it, and so does copying some of a block's bytes onto themselves.
- An attempt from another Memory isn't noticed, and stands for whichever attempt has its number here.
