import random
import ./audit { Audit }

type Model = Map<(List<u8>, Int), List<u8>>

// Labels are long and few, so that trees get deep and keys collide.
fn random_key(edit rng: random.Rng) -> (List<u8>, Int) {
  (List.filled(rng.below(4) * 24, u8(rng.below(2))), rng.below(100))
}

fn key_of(pair: (List<u8>, Int)) -> Key { Key { label: pair.0, number: pair.1 } }

fn expect_same(tree: Tree, store: Disk, model: Model) {
  var reader = store.reader()
  var cursor = tree.cursor(edit reader), jumper = tree.cursor(edit reader)
  cursor.seek(edit reader, Key { label: [], number: 0 })
  for rank, pair in model.keys().sorted() {
    entry = Cell { key: key_of(pair), value: model[pair] }
    jumper.seek(edit reader, entry.key)
    expect cursor.next(edit reader) == entry and jumper.next(edit reader) == entry
    expect tree.get(edit reader, entry.key) == entry.value
    expect jumper.rank(edit reader, entry.key) == rank
  }

  expect cursor.next(edit reader) is none
  expect tree.size(edit reader) == model.size

  var checker = Audit(store)
  expect checker.check_tree(tree) == model.size
  checker.finish()
}

fn put_random(tree: Tree, edit store: Disk, edit model: Model, edit rng: random.Rng) {
  pair = random_key(edit rng)
  value = rng.bytes(Size(rng.between(0, max_entry_size(512) - pair.0.size)))
  tree.put(edit store, key_of(pair), value)
  model[pair] = value
}

test "a tree holds what a map would, in order" (seed: u32) {
  var rng = random.new(seed), store = Disk(512), model = Model()
  tree = Tree(edit store)
  expect_same(tree, store, model)
  for _ in 0..400 { put_random(tree, edit store, edit model, edit rng) }
  expect_same(tree, store, model)
  expect node_at(store, tree.root).level() >= 2

  var reader = store.reader()
  pair = random_key(edit rng)
  expect (tree.get(edit reader, key_of(pair)) is not none) == model.has(pair)
  var cursor = tree.cursor(edit reader)
  expect cursor.rank(edit reader, key_of(pair)) == model.count((other, _) => other < pair)
}

// Such a cell takes 7 bytes, so 7,200 of them would just fill 100 leaves.
test "rising numbers fill their pages, and falling ones fill half" {
  (labels, is_rising, max_blocks) = each((1, true, 110), (5, true, 125), (1, false, 230))
  var store = Disk(512)
  tree = Tree(edit store)
  for n in 0..7200 {
    number = if is_rising { n } else { 7200 - n }
    tree.put(edit store, Key { label: [u8(n % labels)], number }, [])
  }

  expect store.block_count() <= max_blocks
}

test "seeking every key in order reads each block once" {
  var store = Disk(512)
  tree = Tree(edit store)
  for number in 0..3000 { tree.put(edit store, Key { label: [], number }, []) }
  var reader = store.reader()
  var cursor = tree.cursor(edit reader)
  for number in 0..3000 {
    cursor.seek(edit reader, Key { label: [], number })
    expect cursor.next(edit reader)?.key.number == number
  }

  expect reader.blocks_read == store.block_count() - 1
}

test "a tree still matches the map as it grows, shrinks and empties" (seed: u32) {
  var rng = random.new(seed), store = Disk(512), model = Model()
  tree = Tree(edit store)
  for put_chance in [0.9, 0.1, 0.7, 0.3] {
    for _ in 0..250 {
      if rng.chance(put_chance) {
        put_random(tree, edit store, edit model, edit rng)
        continue
      }

      is_present = model.size > 0 and rng.chance(0.9)
      pair = if is_present {
        copy model.key_at(rng.below(model.size))
      } else {
        random_key(edit rng)
      }

      expect tree.remove(edit store, key_of(pair)) == (model.swap_remove(pair) is not none)
    }

    expect_same(tree, store, model)
  }

  for pair, _ in model { expect tree.remove(edit store, key_of(pair)) }
  expect_same(tree, store, Model())
  expect count_free(edit store) == store.block_count() - 3
}

// Uses up the free blocks, and one more.
fn count_free(edit store: Disk) -> Int {
  size = store.block_count()
  var free = 0
  while store.allocate() < size { free += 1 }
  free
}

test "thinning a tree gives most of its blocks back, and destroying it gives them all" {
  var store = Disk(512)
  tree = Tree(edit store)
  for number in 0..4000 { tree.put(edit store, Key { label: [], number }, []) }
  blocks = store.block_count() - 1

  var thinned = copy store
  is_rising = each(true, false)
  for step in 0..4000 {
    number = if is_rising { step } else { 3999 - step }
    if number % 10 != 0 { expect tree.remove(edit thinned, Key { label: [], number }) }
  }

  expect count_free(edit thinned) >= blocks * 3 / 4
  tree.destroy(edit store)
  expect count_free(edit store) == blocks
}

fn blocks_in_use(store: Disk) -> Int {
  var spent = copy store
  store.block_count() - count_free(edit spent)
}

test "however its entries grow, shrink and go, a tree takes at most thrice a new one's blocks" (
  seed: u32,
) {
  var rng = random.new(seed), store = Disk(512), model = Model()
  tree = Tree(edit store)
  for _ in 0..6 {
    longest = [0, 10, 40, max_entry_size(512)][rng.below(4)]
    remove_chance = [0.0, 0.3, 0.9][rng.below(3)]
    var numbers = List.filled_by(400, number => number)
    if rng.chance(0.5) { rng.shuffle(edit numbers) } else if rng.chance(0.5) { numbers.reverse() }
    for number in numbers {
      pair = (List<u8>(), number)
      if rng.chance(remove_chance) {
        expect tree.remove(edit store, key_of(pair)) == (model.swap_remove(pair) is not none)
      } else {
        model[pair] = rng.bytes(Size(rng.between(0, longest)))
        tree.put(edit store, key_of(pair), model[pair])
      }
    }

    expect_same(tree, store, model)
    var fresh = Disk(512)
    refilled = Tree(edit fresh)
    for pair in model.keys().sorted() { refilled.put(edit fresh, key_of(pair), model[pair]) }
    expect blocks_in_use(store) <= 3 * fresh.block_count()
  }
}

// Labels are of every length that fits, so a branch has few children, and its keys differ in size.
fn wide_key(number: Int) -> (List<u8>, Int) {
  padding = number * 7919 % (max_entry_size(512) - 1)
  (concat([u16(number).be_bytes(), List.filled(padding, u8(0))]), number)
}

// Removing a run takes whole children from a branch, even its first, and a later run refills the
// gap.
test "a deep tree stays sound as runs of keys come and go" (seed: u32) {
  set_time_limit(120s)
  var rng = random.new(seed), store = Disk(512), model = Model(), highest_level = 0
  tree = Tree(edit store)
  for put_chance in [1.0, 0.4, 0.7, 0.3, 0.6, 0.1] {
    for _ in 0..25 {
      (start, is_put) = (rng.below(2000), rng.chance(put_chance))
      var numbers =
        List.filled_by(rng.below(if rng.chance(0.5) { 300 } else { 30 }), n => start + n)
      if rng.chance(0.5) { rng.shuffle(edit numbers) }
      for pair in numbers.map(wide_key) {
        if is_put {
          tree.put(edit store, key_of(pair), [])
          model[pair] = []
        } else {
          expect tree.remove(edit store, key_of(pair)) == (model.swap_remove(pair) is not none)
        }
      }

      var checker = Audit(store)
      expect checker.check_tree(tree) == model.size
      highest_level = max(highest_level, Int(node_at(store, tree.root).level()))
    }

    expect_same(tree, store, model)
  }

  expect highest_level >= 3
}
