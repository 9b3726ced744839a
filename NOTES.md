# Notes

## Open questions about the spec
None.

## Rules that must always hold
1. A pointer that I copy byte by byte, in order, is still the same pointer. Pieces that are mixed, out of order or incomplete never give me a pointer.
2. I never get a number out of unset bytes, or out of a piece of a pointer.
3. A value that I write reads back as the same value.
4. An overlapping copy gives what I'd get if I had saved the source first.
5. A write changes only the bytes that I named, and one that's refused changes nothing. Clearing leftover pieces never changes a number, a whole pointer, or a byte outside the place.
6. An export lists every pointer in the block, at its place, and loses no piece silently.
7. A large copy of plain bytes costs about as much as moving the bytes, apart from saving those that it overwrites, once in each attempt.
8. A new block is all unset, and allocating or freeing a block changes no other.
9. The sizes of my live blocks never add up to more than my budget, and a block that fits both the budget and the target is never refused, unless its alignment isn't a power of two.
10. No alignment, no size or offset for a record, and no layout that I pass to `load` or `store` stops my program. Nor does any size that I pass to `allocate`, if the machine can hold my budget and what the budget doesn't count.
11. The room that a freed block's pointers took is given back or used again.
12. Each item of an array is at a multiple of its alignment from the array's start.
13. After I undo an attempt, every block that was live when it began is exactly as it was then, and no other block is live. Nothing else brings back a freed block, and no attempt makes a pointer reach a different block from the one that it was made for.
14. An attempt's time and memory go with what it touches, and asking again what that is costs only as much as the answer and what has changed since. What's saved doesn't grow with writing the same bytes again or with inner attempts that have ended, and nothing stays saved once no attempt is open.
15. A block is only read-only if I made that block so, and then no write, store, fill, copy, assignment or clearing changes a byte of it.

## Other rules
- A piece knows only which pointer it's from (block and offset) and its position in it. So the pieces of two equal pointers are interchangeable, and putting back a piece that was overwritten makes the pointer whole again. Pointers to different offsets of one block are different pointers.
- Filling a large array out of order doesn't take quadratic time.
- Clearing keeps a whole pointer even if it reaches outside the place, or is to a freed block.
- A copy or an assignment carries padding as it is, set or not. An assignment compares only the two sizes, and not the types.
- Plain numbers that are read as a pointer give an `:address`, such as null, which can't be followed.
- An integer that doesn't fit its type is refused, and not wrapped, and so are bits that `Scalar.decode`'s type has no room for. Integers have at most 64 bits, and there are no bit fields.
- Floats are passed as their bits, so a NaN keeps its payload.
- A bool is read only from the byte 0 or 1.
- A read that meets both unset bytes and pieces reports the unset bytes.
- A scalar's layout is aligned to its size, but accesses and the fields of `explicit_record` don't have to be aligned.
- A pointer may point outside its block, and can be stored and exported that way, if its offset is less than the size of the target's address space in either direction. An alignment isn't checked against that space.
- `explicit_record` checks its alignment, that its size is from 0 to 2^56, each field in turn, that the target can address the size, and last that the size is a multiple of the alignment.
- An access of no bytes still needs a live block, and an offset from 0 to its size.
- A pointer to a freed block can still be read and copied.
- There's no limit on the number of blocks.
- Freeing an empty block touches it, and so does copying some of a block's bytes onto themselves.
