import const_memory { BlockId, Layout, Memory, Pointer, Target }
import ./helpers { message_of, problem_of }

const target = Target {}

test "an array of a terabyte is refused, and uses up no block id" {
  var memory = Memory()
  expect message_of(() => memory.allocate(1 << 40))
    == "can't allocate 1099511627776 bytes: the budget has 1073741824 left"
  expect "{memory.allocate(8)}" == "block0+0"
  expect memory.bytes_in_use == 8 and memory.budget == 1 << 30
}

test "a budget can be reached exactly, and a freed block gives its size back once" {
  var memory = Memory(budget: 1000)
  expect memory.allocate(600).block == BlockId(0)
  expect message_of(() => memory.allocate(401))
    == "can't allocate 401 bytes: the budget has 400 left"
  expect memory.allocate(400).block == BlockId(1)
  expect memory.allocate(0).block == BlockId(2)

  memory.free(BlockId(0))
  expect memory.bytes_in_use == 400
  expect problem_of(() => memory.free(BlockId(0))) == :freed
  expect memory.bytes_in_use == 400

  integers = Layout.array(target, Layout.scalar(target, :i32), 150)
  expect memory.declare(integers).at.block == BlockId(3)
  expect message_of(() => memory.declare(Layout.scalar(target, :u8)))
    == "can't allocate 1 byte: the budget has 0 left"
}

test "alignment takes nothing from the budget" {
  var memory = Memory(budget: 10)
  for _ in 0..10 { _ = memory.allocate(1, 64) }
  expect memory.allocate(1, 64) fails :for_budget(1, 0)
}

test "an empty block needs no budget" {
  var memory = Memory(budget: 0)
  expect memory.allocate(0) == Pointer { block: BlockId(0) }
}

test "the target is checked before the budget" {
  var memory = Memory(Target { pointer_size: 2 }, 100)
  expect message_of(() => memory.allocate(65536)) == "the object is too large for the target"
  expect message_of(() => memory.allocate(65535))
    == "can't allocate 65535 bytes: the budget has 100 left"
}

// The sizes are on both sides of the largest block that shares its region.
type Amount = Int where 0 <= it <= 600
type Step = allocate(Amount) | allocate_the_rest(Bool) | free(u8)

test "the budget agrees with a list of the live sizes" (budget: Amount, steps: List<Step>) {
  var memory = Memory(target, 2 * budget), sizes = List<Int?>()
  for step in steps {
    left = 2 * budget - sizes.sum(size => size else 0)
    size = match step {
      :allocate(amount) => amount
      :allocate_the_rest(is_over) => if is_over { left + 1 } else { left }
      :free(choice) => {
        id = choice % (sizes.size + 1)
        is_live = id < sizes.size and sizes[id].take() is not none
        expect (problem_of(() => memory.free(BlockId(id))) is none) == is_live
        continue
      }
    }

    if size > left {
      expect memory.allocate(size) fails :for_budget(asked, found)
        and asked == size
        and found == left
    } else {
      expect memory.allocate(size).block == BlockId(sizes.size)
      sizes.push(size)
    }
  }

  expect memory.bytes_in_use == sizes.sum(size => size else 0)
}
