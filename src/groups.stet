// Groups numbers by their keys, with a counting sort.

// The numbers that have a key are members[starts[key]..starts[key + 1]], in their order.
pub data Groups { starts: List<u32>, members: List<u32> }

// The member is in the key's group, and no greater one comes before it.
pub spec fn is_listed(starts: [u32], members: [u32], key: Int, member: Int) -> Bool {
  opaque
  0 <= key < starts.size - 1
    and starts[key + 1] <= members.size
    and any at in Int(starts[key])..Int(starts[key + 1]) {
      members[at] == member and every earlier in Int(starts[key])..at { members[earlier] <= member }
    }
}

pub spec fn place_of(starts: [u32], members: [u32], key: Int, member: Int) -> Int {
  opaque

  require is_listed(starts, members, key, member)
  claim 0 <= key < starts.size - 1 and starts[key] <= result < starts[key + 1] <= members.size
  claim members[result] == member and every at in Int(starts[key])..result { members[at] <= member }

  proof unfold is_listed(starts, members, key, member)

  starts[key] + (members[starts[key]..starts[key + 1]].find_where(each => each == member) else 0)
}

// members[i] has keys[i]. Unless there are none, `padding` zeros follow the last group.
pub fn Groups.of(keys: [u32], members: [u32], key_count: Size, padding: Size) -> Groups {
  proved require members.size == keys.size and is_rising(members)
  claim every at, key in keys { is_listed(result.starts, result.members, key, members[at]) }
  claim every member in result.members { members.size > 0 and member <= members[members.size - 1] }
  claim every start in result.starts { start <= result.members.size }

  var starts = ends_of_groups(keys, key_count)
  var grouped = List.filled(if keys.is_empty() { 0 } else { keys.size + padding }, u32(0))

  // Each group is filled from its end.
  for at, key in reverse keys {
    invariant every k in 0..=key_count { starts[k] == slot(keys, k, at) }
    invariant every done in at..keys.size { grouped[slot(keys, keys[done], done)] == members[done] }
    invariant every done in at..keys.size {
      every earlier in Int(starts[keys[done]])..slot(keys, keys[done], done) {
        grouped[earlier] <= members[done]
      }
    }

    prove every k in 0..=key_count { slot(keys, k, at + 1) == slot(keys, k, at) + Int(key == k) }

    prove every done in at + 1..keys.size {
      slot(keys, keys[done], done) != slot(keys, key, at)
    } by {
      slots_differ(keys, at, done)
    }

    starts[key] -= 1
    grouped[starts[key]] = members[at]
  }

  prove every at, key in keys { is_listed(starts, grouped, key, members[at]) } by {
    slot_is_in_its_group(keys, at)
  }

  Groups { starts, members: grouped }
}

pub spec fn is_rising(members: [u32]) -> Bool {
  every later in 0..members.size {
    every earlier in 0..later { members[earlier] <= members[later] }
  }
}

fn ends_of_groups(keys: [u32], key_count: Size) -> List<u32> {
  claim result.size == key_count + 1 and every key in keys { key < key_count }
  claim every k in 0..=key_count { result[k] == slot(keys, k, keys.size) }

  var ends = List.filled(key_count + 1, u32(0)), total = u32(0)
  for at, key in keys {
    invariant every k in 0..=key_count { ends[k] == keys[..at].count(each => each == k) }
    invariant every done in 0..at { keys[done] < key_count }

    ends[..key_count][key] += 1
  }

  for key, edit end in ends {
    invariant total == slot(keys, key, 0)

    total += end
    end = total
  }

  ends
}

// Where the first member with this key from `at` on belongs.
spec fn slot(keys: [u32], key: Int, at: Int) -> Int {
  opaque

  require 0 <= at <= keys.size
  claim 0 <= result

  keys.count(each => each < key) + keys[..at].count(each => each == key)
}

proof fn groups_follow(keys: [u32], key: Int) {
  claim slot(keys, key, keys.size) == slot(keys, key, 0) + keys.count(each => each == key)
  claim slot(keys, key + 1, 0) == slot(keys, key, keys.size)
}

proof fn slot_is_in_its_group(keys: [u32], at: Int) {
  require 0 <= at < keys.size

  spec key = Int(keys[at])
  claim slot(keys, key, 0) <= slot(keys, key, at) < slot(keys, key + 1, 0) <= keys.size

  groups_follow(keys, key)
}

proof fn slots_differ(keys: [u32], a: Int, b: Int) {
  require 0 <= a < b < keys.size
  claim slot(keys, keys[a], a) != slot(keys, keys[b], b)

  slot_is_in_its_group(keys, a)
  prove slot(keys, keys[a], a + 1) <= slot(keys, keys[a], b)
}

test "each key's members stay in order, and padding follows them" {
  expect Groups.of([2, 0, 2, 2], [5, 6, 6, 7], 3, 2)
    == Groups { starts: [0, 1, 1, 4], members: [6, 5, 6, 7, 0, 0] }
  expect Groups.of([], [], 1, 2) == Groups { starts: [0, 0], members: [] }
}
