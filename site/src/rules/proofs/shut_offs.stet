part of shut_offs

proof fn one_farm_changes(before: [List<Int>], after: [List<Int>], changed: Int, rows: [Int]) {
  require 0 <= changed < before.size and after.size == before.size
  require every i, need in before { i == changed or after[i] == need }
  claim farms_suited(after, rows) - Int(has_all(rows, after[changed]))
    == farms_suited(before, rows) - Int(has_all(rows, before[changed]))
}

proof fn neither_is_earlier(before: [List<Int>], after: [List<Int>], was: [Int], now: [Int]) {
  require after.size == before.size
  require every i, need in before {
    after[i] == need
      or (has_all(was, need) == has_all(now, need)
        and has_all(was, after[i]) == has_all(now, after[i]))
  }

  require not suits_an_earlier_farm(before, now, was) and not suits_an_earlier_farm(after, was, now)
  claim every need in after { has_all(was, need) == has_all(now, need) }

  if before.size > 0 { neither_is_earlier(before[1..], after[1..], was, now) }
}
