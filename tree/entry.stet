// An entry as a caller gets it, with its whole key, and how it prints and is encoded.

part of tree

pub data Entry<K, V> { key: List<K>, value: V }

// An installed package's types don't print by their parts, so this says how an entry prints.
Entry<K: Shown, V: Shown> is Shown {
  fn text(self) -> Text { "Entry \{ key: {@key}, value: {@value} }" }
}

// A type that says how it prints has no format unless it asks. This gives it JSON and all the rest.
Entry<K: Coded<F>, V: Coded<F>> is Coded
