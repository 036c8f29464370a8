type Number = Int where 0 <= it < 40
type Step = put(Number) | insert(Number) | remove(Number) | remove_many(Number, Number)

test "an ordered map agrees with a list of pairs" (size: Number, steps: List<Step>) {
  var map = OrderedMap<Int, Int>.new(), pairs = List<(Int, Int)>()
  for fresh, step in List.filled_by(size, key => Step.put(key % 40)) + steps {
    match step {
      :put(key) => {
        map.put(key, fresh)
        if edit pairs.first_where(pair => pair.0 == key) is some(pair) {
          pair.1 = fresh
        } else {
          pairs.push((key, fresh))
        }
      }
      :insert(key) => {
        if not pairs.any(pair => pair.0 == key) { pairs.push((key, fresh)) }
        expect pairs.has((key, map.get_or_insert(key, fresh)))
      }
      :remove(key) => {
        map.remove(key)
        pairs.retain(pair => pair.0 != key)
      }
      :remove_many(low, high) => {
        for key in low..high { map.remove(key) }
        pairs.retain(pair => not (low <= pair.0 < high))
      }
    }

    expect map.walk().map(at => (Int(map.key_at(at)), Int(map.value_at(at)))) == pairs
    expect map.keys() == pairs.map(pair => pair.0)
    expect map.into_list() == pairs
    expect pairs.all(((key, value)) => map.get(key) == value)
  }
}
