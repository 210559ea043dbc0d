test "the shortest cut that's left comes next, in whatever order the changes are listed" {
  cuts = each([2, 3, 4], [4, 3, 2], [3, 4, 2])
    .map(start => { Change { kind: :cut, start, end: 5, replacement: ["…"] } })

  allowed = cuts + [Change { kind: :dropped, start: 4, end: 5, replacement: [] }]
  var is_permitted = List.filled(allowed.size, false), starts = List<Size>()
  while next_cut(allowed, is_permitted) is some(cut) {
    is_permitted[cut] = true
    starts.push(allowed[cut].start)
  }

  expect starts == [4, 3, 2]
}
