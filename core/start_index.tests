test "a start index agrees with a Map" (parts: List<(u8, Bool)>) {
  var index = StartIndex.new(), model = Map<(u8, Bool), u32>()
  for value, (start, form) in parts {
    index.put(start, u32(Int(form)), u32(value))
    model[(start, form)] = u32(value)
  }

  for start in 0..=u8(255) {
    for form in [false, true] {
      expect index.get(start, u32(Int(form))) == model.get((start, form))
    }
  }
}
